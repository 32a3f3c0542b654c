import ./port_time { last_minute }

test "half a cent is rounded up" {
  terms = Terms { allowance: 0, daily_rate: 0.01 }
  expect bill_for(terms, whole_day / 2) == 0.01 and bill_for(terms, whole_day / 2 - 1) == 0
}

test "the largest bill can be worked out" {
  terms = Terms { allowance: 0, daily_rate: 100_000_000_000 }
  expect bill_for(terms, last_minute * whole_minute).text() == "8400599930555555.56"
}
