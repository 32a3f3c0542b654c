// All that one party holds about a stay.
import ./contract { Reading }
import ./stoppage { View }

// `views` go by position in the log, and are none for a spell that isn't a stoppage.
pub data Stance { reading: Reading = Reading {}, views: List<View?> = [] }
