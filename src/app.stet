// The state of the interface. This module knows nothing about keys or drawing.
import ./voyage { Voyage }
import ./workbook { Workbook }

pub data App { book: Workbook }

pub fn App.new(take voyage: Voyage) -> App { App { book: Workbook(voyage) } }
