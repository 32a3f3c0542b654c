// The styles that the screens share. No meaning rests on color alone.
import extra/tui { Style }
import ./clocks { Entry }

pub const plain = Style {}
pub const muted = Style { dim: true }
pub const strong = Style { bold: true }
pub const warning = Style { color: :red, bold: true }
pub const disputed = Style { color: :yellow, bold: true }
pub const in_allowance = Style { color: :green }
pub const on_demurrage = Style { color: :red }
pub const excused = Style { color: :cyan }

pub fn of_entry(entry: Entry) -> Style {
  match entry.ruling.ground {
    :clause(:notice) => muted
    :clause(:allowance) => in_allowance
    :clause(:demurrage) => on_demurrage
    :clause(:exception(_)) | :stoppage(_) => excused
  }
}
