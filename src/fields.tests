import ./contract { Citations }

fn points() -> List<Point> {
  all.filter_map(field => if field is :read(point) { point } else { none })
}

fn terms_after(term: Term, typed: Str) -> Terms {
  var terms = Terms {}
  term.set(edit terms, typed)
  terms
}

fn reading_after(point: Point, typed: Str) -> Reading {
  var reading = Reading {}
  point.set(edit reading, typed)
  reading
}

test "every field is listed once" (field: Field) { expect all.count(other => other == field) == 1 }

test "any reading can be entered from what is shown of it" (wanted: Reading) {
  var reading = Reading {}
  for point in points() {
    if point.is_typed() { point.set(edit reading, point.value(wanted)) }
    for _ in Weekend.all {
      if point.value(reading) != point.value(wanted) { point.step(edit reading) }
    }
  }

  expect reading == wanted
}

test "the agreed terms can be entered from what is shown of them" (
  cranes: Crane,
  allowance: Minute,
  daily_rate: DailyRate,
) {
  citations = Citations {
    allowance: "a",
    demurrage: "d",
    notice: "n",
    holidays: "h",
    rain: "r",
    cranes: "c",
  }

  wanted = Terms { ship: "S", port: "P", currency: "EUR", cranes, allowance, daily_rate, citations }
  var terms = Terms {}
  for field in all {
    if field is :agreed(term) { term.set(edit terms, term.value(wanted)) }
  }

  expect terms == wanted
}

test "a rate is exact, and its commas have to mark thousands" {
  expect terms_after(:daily_rate, each("18500", " 18,500 ", "18,500.0")).daily_rate == 18_500
  expect terms_after(
    :daily_rate,
    each("185,50", "1.005", "-1", "", "100000000000.01"),
  ) fails Refusal { .. }
}

test "a rate with a point for its thousands is refused, and not made a thousand times smaller" {
  expect terms_after(:daily_rate, each("18.500", "9.750", "120.000")) fails Refusal { .. }
}

// Writes an amount with these marks, and with its cents only if it has any.
fn written(cents: Int, thousands: Str, point: Str) -> Text {
  whole = (cents / 100).with_commas().replace(",", thousands)
  if cents % 100 == 0 { whole } else { "{whole}{point}{(cents % 100).zero_pad(2)}" }
}

test "a rate written in any country's way is never taken for another amount" (leading: u16) {
  // The zeros make round amounts, as contracts have.
  cents = Int(leading) * 10.pow(each(0..=8))
  (thousands, point) = (each("", ",", ".", " ", "'"), each(".", ","))
  if thousands == point { return }

  if parse_rate(written(cents, thousands, point)) is some(rate) {
    expect rate.units == cents
  } else {
    expect point != "." or thousands is not "" | ","
  }
}

test "values out of range are refused" {
  expect terms_after(:cranes, each("0", "11", "two")) fails Refusal { .. }
  expect terms_after(:allowance, "3") fails Refusal { .. }
  expect reading_after(:counts(:rain), each("101", "-1", "12.5")) fails Refusal { .. }
  expect reading_after(:office_hours, each("17:00-08:00", "08:00", "08:00-08:00")) fails Refusal {
    ..,
  }
}
