import ./helpers { at, march, spell }

fn complete_log() -> PortLog {
  PortLog {
    notice: march("01 09:00"),
    berthed: march("02 10:00"),
    loading_began: march("02 11:00"),
    loading_ended: march("05 12:00"),
  }
}

test "a stay needs every milestone" {
  milestone = each(Milestone.all)
  var log = complete_log()
  log.set_time(milestone, none)
  expect log.stay(4) fails Problem.missing(milestone)
}

test "milestones have to be in order" {
  expect PortLog { ..complete_log(), berthed: march("02 11:01") }.stay(
    4
  ) fails Problem.out_of_order(:berthed, :loading_began)
  expect PortLog { ..complete_log(), loading_began: march("05 12:01") }.stay(
    4
  ) fails Problem.out_of_order(:loading_began, :loading_ended)
  expect PortLog { ..complete_log(), notice: march("05 12:01") }.stay(4) fails Problem.out_of_order(
    :notice, :loading_ended,
  )
}

test "a stay begins with the notice or the berthing, whichever is first" {
  expect complete_log().stay(4).beginning() == at("01 09:00")
  expect PortLog { ..complete_log(), notice: march("03 00:00") }.stay(4).beginning()
    == at("02 10:00")
}

test "only a crane that the ship has can break" {
  log = PortLog { ..complete_log(), spells: [spell(:breakdown(4), "03 00:00", "03 01:00")] }
  expect log.stay(4).spells == log.spells
  expect log.stay(3) fails Problem.no_such_crane(4)
}

test "spells are kept in order of time" (spells: List<Spell>) {
  var log = PortLog {}
  for added in spells {
    position = log.add(added)
    expect log.spells[position] == added
  }

  expect log.spells == spells.sorted_by(added => added.from.minute)
}
