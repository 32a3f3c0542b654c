// Types entries into the example, and makes the same changes to a plain list of its versions. Each
// entry has to change just what it names, and undo has to pass through every version.
import random { Rng }
import ./contract { Excuse }
import ./driver { Driver, clear, down, home, left, right, spell_keys }
import ./fields { Field }
import ./helpers { at, stopped }
import ./model { random_stoppage }
import ./port_log { PortLog, Spell }

// There are few times, so that spells often begin together.
fn random_time(edit rng: Rng) -> Time { Time { minute: at("24 11:00") + rng.below(4) * 1380 } }

fn random_spell(edit rng: Rng, cause: Cause) -> Spell {
  from = random_time(edit rng)
  Spell {
    cause: match cause {
      :breakdown(_) => :breakdown(1 + rng.below(4))
      :stoppage(_) => :stoppage(random_stoppage(edit rng))
      else => cause
    },
    from,
    to: Time { minute: from.minute + 1 + rng.below(2000) },
    remark: "Remark {rng.below(100)}",
  }
}

fn log_row_keys(row: Int) -> Text { "1{home}{down.repeat(row)}" }

fn field_keys(party: Party, field: Field) -> Text {
  row = fields.all.find(field) else panic("every field is listed")
  "2{home}{down.repeat(row)}{if party == :owner { left } else { right }}"
}

fn add_in_order(edit log: PortLog, take spell: Spell) {
  log.spells.push(spell)
  log.spells.sort_by(other => other.from.minute)
}

// Each of these changes `voyage`, and returns the keys that should do the same.
fn new_spell(edit rng: Rng, edit voyage: Voyage) -> Text {
  kinds: [(Str, Cause); 5] = [
    ("r", :rain),
    ("h", :holiday),
    ("w", :worked),
    ("c", :breakdown(1)),
    ("s", stopped("Any")),
  ]
  (key, cause) = kinds[rng.below(5)]
  spell = random_spell(edit rng, cause)
  add_in_order(edit voyage.log, spell)
  "1{key}{spell_keys(spell)}"
}

fn changed_spell(edit rng: Rng, edit voyage: Voyage) -> Text {
  position = rng.below(voyage.log.spells.size)
  spell = random_spell(edit rng, voyage.log.spells[position].cause)
  if spell.from == voyage.log.spells[position].from {
    voyage.log.spells[position] = spell
  } else {
    _ = voyage.log.spells.remove(position)
    add_in_order(edit voyage.log, spell)
  }

  "{log_row_keys(4 + position)}\r{spell_keys(spell)}"
}

fn deleted_spell(edit rng: Rng, edit voyage: Voyage) -> Text {
  position = rng.below(voyage.log.spells.size)
  _ = voyage.log.spells.remove(position)
  "{log_row_keys(4 + position)}d"
}

fn changed_milestone(edit rng: Rng, edit voyage: Voyage) -> Text {
  row = rng.below(4)
  time: Time? = if rng.below(4) == 0 { none } else { random_time(edit rng) }
  match row {
    0 => voyage.log.notice = time
    1 => voyage.log.berthed = time
    2 => voyage.log.loading_began = time
    else => voyage.log.loading_ended = time
  }

  log_row_keys(row) + if time is some(typed) { "\r{clear}{typed}\r" } else { "d" }
}

fn changed_reading(edit rng: Rng, edit voyage: Voyage) -> Text {
  party = Party.all[rng.below(2)]
  excuse = Excuse.all[rng.below(3)]
  edit reading = if party == :owner { voyage.owner } else { voyage.charterer }
  edit exception = match excuse {
    :holidays => reading.holidays.exception
    :rain => reading.rain
    :cranes => reading.cranes.exception
  }

  match rng.below(3) {
    0 => {
      exception.still_applies = not exception.still_applies
      "{field_keys(party, :read(:still_applies(excuse)))}\r"
    }
    1 => {
      exception.counts = rng.below(101)
      "{field_keys(party, :read(:counts(excuse)))}\r{clear}{exception.counts}\r"
    }

    // A form opens with this party's value, so accepting it changes nothing.
    else => "{field_keys(party, :read(:counts(excuse)))}\r\r"
  }
}

fn random_entry(edit rng: Rng, edit voyage: Voyage) -> Text {
  has_spells = not voyage.log.spells.is_empty()
  match rng.below(6) {
    0 if has_spells => changed_spell(edit rng, edit voyage)
    1 if has_spells => deleted_spell(edit rng, edit voyage)
    2 => changed_milestone(edit rng, edit voyage)
    3 | 4 => changed_reading(edit rng, edit voyage)
    else => new_spell(edit rng, edit voyage)
  }
}

test "each entry changes just what it names, and u takes back one at a time" (seed: u32) {
  set_time_limit(120s)
  var tester = Driver(), rng = random.new(seed)
  var voyage = Voyage.example(), earlier = List<Voyage>()
  for _ in 0..16 {
    if rng.below(6) == 0 {
      if earlier.pop() is some(previous) { voyage = previous }
      _ = tester.press("u")
    } else {
      before = copy voyage
      _ = tester.press(random_entry(edit rng, edit voyage))
      if voyage != before { earlier.push(before) }
    }

    expect tester.app.form is none and tester.voyage() == voyage
  }

  for version in reverse earlier {
    _ = tester.press("u")
    expect tester.voyage() == version
  }

  expect tester.press("u").contains("nothing to undo")
}
