import ./port_time { clock_text, minutes_per_day }

// Any later, and its day of the month could have come round again.
type Days = Int where 1 <= it <= 27

test "a To with just its day is logged as meant, or its refusal leads to a way that works" (
  from: Time,
  days: Days,
) {
  to = Time { minute: port_time.Minute.of(from.minute + days * minutes_per_day) else return }
  var voyage = Voyage {}, form = for_new_spell(:rain, none)
  form.inputs[0].text = "{from}"
  form.inputs[1].text = "{date_of(to.minute).day} {clock_text(to.minute % minutes_per_day)}"
  _ = form.apply(edit voyage) catch refusal {
    expect refusal.message.contains("whole date") or refusal.message.contains("such as 2027-03-04")
    form.inputs[1].text = "{to}"
    form.apply(edit voyage)
  }

  expect voyage.log.spells == [Spell { cause: :rain, from, to }]
}
