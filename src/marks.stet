// Points out the spells that most likely have a mistyped date. A mark is only a warning: it's read
// off a finished statement, and no figure depends on it.
import ./port_log { PortLog, Spell, logged_stay }
import ./port_time { minutes_per_day }
import ./statement { Statement, for_voyage }
import ./voyage { Voyage }

pub table Mark | title: Str {
  outside      | "outside the stay"
  overruns     | "overruns the stay"
}

// How far a spell may reach beyond either end of the stay, as a holiday often does.
const leeway = minutes_per_day

pub fn of_spell(spell: Spell, result: Statement) -> Mark? {
  first = result.periods.first() else return :outside
  last = result.periods[result.periods.size - 1]
  if spell.to.minute <= first.from or spell.from.minute >= last.to { return :outside }
  if first.from - spell.from.minute > leeway or spell.to.minute - last.to > leeway {
    return :overruns
  }

  none
}

// Each spell that has a mark, by its position in the log.
pub fn in_log(log: PortLog, result: Statement) -> List<(Size, Mark)> {
  var marked = List<(Size, Mark)>()
  for position, spell in log.spells {
    if of_spell(spell, result) is some(mark) { marked.push((position, mark)) }
  }

  marked
}

// A spell's mark says how it lies against the times in the log, whatever the terms and readings.
pub proof fn follow_the_log(voyage: Voyage, spell: Spell) {
  spec (from, to) = (spell.from.minute, spell.to.minute)
  spec logged = logged_stay(voyage.log, voyage.terms.cranes)
  claim if for_voyage(voyage) returns shown {
    if logged is some(stay) {
      meets_stay = max(from, stay.beginning()) < min(to, stay.loading_ended)
      is_near = stay.beginning() - 24 * 60 <= from and to <= stay.loading_ended + 24 * 60
      match of_spell(spell, shown) {
        some(:outside) => not meets_stay
        some(:overruns) => meets_stay and not is_near
        none => meets_stay and is_near
      }
    }
  }

  // The analyst is never sent to check a spell that lies within the stay, and is always warned of
  // one that a wrong month or year has made more than two days longer than the whole stay.
  claim if for_voyage(voyage) returns shown {
    if logged is some(stay) {
      is_marked = of_spell(spell, shown) is not none
      (if stay.beginning() <= from and to <= stay.loading_ended { not is_marked })
        and (if to - from > stay.loading_ended - stay.beginning() + 48 * 60 { is_marked })
    }
  }
}
