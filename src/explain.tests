import ./helpers { at }
import ./statement
import ./voyage { Voyage }

fn notes_at(party: Party, time: Str) -> Text {
  result = statement.for_voyage(Voyage.example())
  period = result.periods.first_where(p => p.to > at(time)) else panic("that's in the stay")
  notes(result.account(party), Voyage.example().log, period, party, 36).join("; ")
}

test "a clock that hasn't started says when it will" {
  expect notes_at(:charterer, "24 01:00")
    == "Notice is good: Wed 24 Mar 08:00; Clock starts: Wed 24 Mar 14:00"
}

test "an exception that isn't cited says why not" {
  expect notes_at(:owner, "24 12:00") == "Rain: not excused before loading"
  expect notes_at(:owner, "26 21:00") == "Rain: overlaps, not excused twice"
  expect notes_at(:owner, "28 09:00") == "Day off: worked, so not excused"
  expect notes_at(:charterer, "30 18:00")
    == "Rain: not excused on demurrage; Cranes: still applies on demurrage"
}

test "an exception that simply applies needs no note" { expect notes_at(:owner, "25 11:00") == "" }
