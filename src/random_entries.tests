// Draws entries for a voyage. Each has the keys to type, and makes the same change by hand to a
// plain copy of the voyage.
import random { Rng }
import ./contract { Excuse, Party }
import ./driver { clear, down, home, left, right, spell_keys }
import ./fields { Field }
import ./helpers { at, stopped }
import ./model_words { name_words, terms_rows, time_words }
import ./port_log { Cause, PortLog, Spell }
import ./port_time { Time }
import ./random_voyages { random_stoppage }
import ./voyage { Voyage }

// There are few times, so that spells often begin together.
fn random_time(edit rng: Rng) -> Time { Time { minute: at("24 11:00") + rng.below(4) * 1380 } }

fn random_spell(edit rng: Rng, cause: Cause) -> Spell {
  from = random_time(edit rng)
  Spell {
    cause: match cause {
      :breakdown(_) => :breakdown(1 + rng.below(4))
      :stoppage(_) => :stoppage(random_stoppage(edit rng))
      else => cause
    },
    from,
    to: Time { minute: from.minute + 1 + rng.below(2000) },
    remark: "Remark {rng.below(100)}",
  }
}

fn log_row_keys(row: Int) -> Text { "1{home}{down.repeat(row)}" }

pub fn field_keys(party: Party, field: Field) -> Text {
  row = fields.all.find(field) else panic("every field is listed")
  "2{home}{down.repeat(row)}{if party == :owner { left } else { right }}"
}

fn add_in_order(edit log: PortLog, take spell: Spell) {
  log.spells.push(spell)
  log.spells.sort_by(other => other.from.minute)
}

// The keys that make an entry, and what undo has to say of it.
pub data Entry { keys: Text, words: Text }

fn spell_words(spell: Spell) -> Text {
  "{name_words(spell.cause)}, {time_words(spell.from.minute, has_year: false)}"
}

// A term is under the nearest line above it that is a clause's.
pub fn term_words(party: Party, field: Field) -> Text {
  rows = terms_rows(Voyage {})
  at = fields.all.find(field) else panic("every field is listed")
  whose = if rows[at].is_agreed {
    ""
  } else if party == :owner {
    "Owner's "
  } else {
    "Charterer's "
  }

  heading = rows[..=at].find_last_where(row => row.title.ends_with(" clause")) else at
  if heading == at { rows[at].title } else { "{whose}{rows[heading].title}: {rows[at].title}" }
}

// Each of these changes `voyage`, and returns the entry that should do the same.
fn new_spell(edit rng: Rng, edit voyage: Voyage) -> Entry {
  kinds: [(Str, Cause); 5] = [
    ("r", :rain),
    ("h", :holiday),
    ("w", :worked),
    ("c", :breakdown(1)),
    ("s", stopped("Any")),
  ]
  (key, cause) = kinds[rng.below(5)]
  spell = random_spell(edit rng, cause)
  add_in_order(edit voyage.log, spell)
  Entry { keys: "1{key}{spell_keys(spell)}", words: "added {spell_words(spell)}" }
}

fn changed_spell(edit rng: Rng, edit voyage: Voyage) -> Entry {
  position = rng.below(voyage.log.spells.size)
  spell = random_spell(edit rng, voyage.log.spells[position].cause)
  words = "changed {spell_words(voyage.log.spells[position])}"
  if spell.from == voyage.log.spells[position].from {
    voyage.log.spells[position] = spell
  } else {
    _ = voyage.log.spells.remove(position)
    add_in_order(edit voyage.log, spell)
  }

  Entry { keys: "{log_row_keys(4 + position)}\r{spell_keys(spell)}", words }
}

fn deleted_spell(edit rng: Rng, edit voyage: Voyage) -> Entry {
  position = rng.below(voyage.log.spells.size)
  spell = voyage.log.spells.remove(position)
  Entry { keys: "{log_row_keys(4 + position)}d", words: "deleted {spell_words(spell)}" }
}

fn changed_milestone(edit rng: Rng, edit voyage: Voyage) -> Entry {
  row = rng.below(4)
  time: Time? = if rng.below(4) == 0 { none } else { random_time(edit rng) }
  (name, was) = match row {
    0 => ("Notice given", replace(edit voyage.log.notice, time))
    1 => ("Ship berthed", replace(edit voyage.log.berthed, time))
    2 => ("Loading began", replace(edit voyage.log.loading_began, time))
    else => ("Loading ended", replace(edit voyage.log.loading_ended, time))
  }

  typed = time else return Entry { keys: "{log_row_keys(row)}d", words: "deleted {name}" }
  Entry {
    keys: "{log_row_keys(row)}\r{clear}{typed}\r",
    words: if was is none { "added {name}" } else { "changed {name}" },
  }
}

fn changed_reading(edit rng: Rng, edit voyage: Voyage) -> Entry {
  party = Party.all[rng.below(2)]
  excuse = Excuse.all[rng.below(3)]
  edit reading = if party == :owner { voyage.owner } else { voyage.charterer }
  edit exception = match excuse {
    :holidays => reading.holidays.exception
    :rain => reading.rain
    :cranes => reading.cranes.exception
  }

  (field, keys): (Field, Text) = match rng.below(3) {
    0 => {
      exception.still_applies = not exception.still_applies
      (:read(:still_applies(excuse)), "\r")
    }
    1 => {
      exception.counts = rng.below(101)
      (:read(:counts(excuse)), "\r{clear}{exception.counts}\r")
    }

    // A form opens with this party's value, so accepting it changes nothing.
    else => (:read(:counts(excuse)), "\r\r")
  }

  Entry { keys: field_keys(party, field) + keys, words: "changed {term_words(party, field)}" }
}

pub fn random_entry(edit rng: Rng, edit voyage: Voyage) -> Entry {
  has_spells = not voyage.log.spells.is_empty()
  match rng.below(6) {
    0 if has_spells => changed_spell(edit rng, edit voyage)
    1 if has_spells => deleted_spell(edit rng, edit voyage)
    2 => changed_milestone(edit rng, edit voyage)
    3 | 4 => changed_reading(edit rng, edit voyage)
    else => new_spell(edit rng, edit voyage)
  }
}
