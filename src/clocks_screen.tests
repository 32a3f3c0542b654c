import ./driver { Driver, down, end, left, right, screen_after }
import ./helpers { march }
import ./port_log { Milestone }
import ./voyage { Voyage }

// The period that the clocks have reached is on the second line.
fn reached(screen: Str) -> Text { screen.lines()[1].trim().first_bytes(22) }

test "the arrows step through the periods, and stop at each end" {
  expect reached(screen_after(left)) == "Tue 23 Mar 18:30-24:00"
  expect reached(screen_after(right + down + right + left)) == "Wed 24 Mar 00:30-11:00"
  expect reached(screen_after(end + right)) == "Wed 31 Mar 01:00-11:20"
}

test "n and p go to where the clocks diverge" {
  expect reached(screen_after("n")) == "Wed 24 Mar 00:30-11:00"
  expect reached(screen_after("nnnnn")) == "Sun 28 Mar 08:00-16:00"
  expect reached(screen_after(end + "p")) == "Tue 30 Mar 19:00-22:00"
  expect screen_after(end + "n").contains("every later period alike")
  expect screen_after("p").contains("every earlier period alike")
  expect not screen_after("pn").contains("alike")
}

test "each clock cites its clause, and says what is owed so far" {
  expect screen_after(end + "p").contains(
    each(
      "5d 6h of 3d allowed",
      "Counts: Demurrage cl. 11",
      "Owed so far: USD 41,625.00",
      "3d 10h 45m of 3d allowed",
      "Counts 75%: Cranes cl. 9",
      "Cranes: still applies on demurrage",
      "Gap so far USD 33,338.54",
    )
  )
}

test "Space plays the stay to its end, and then from the start" {
  var player = Driver()
  _ = player.press(" ")
  expect reached(player.wait(play_interval)) == "Wed 24 Mar 00:00-00:30"
  for _ in 0..40 { _ = player.wait(play_interval) }
  expect reached(player.screen()) == "Wed 31 Mar 01:00-11:20" and not player.app.is_playing
  expect reached(player.press(" ")) == "Tue 23 Mar 18:30-24:00"
}

test "a step by hand pauses" {
  var player = Driver()
  _ = player.press(" " + right)
  expect reached(player.wait(10s)) == "Wed 24 Mar 00:00-00:30"
}

test "a stay that took no time has no clocks to step through" {
  var voyage = Voyage.example()
  for milestone in Milestone.all { voyage.log.set_time(milestone, march("01 00:00")) }
  var player = Driver(voyage)
  expect player.press("np " + right).contains("took no time")
}
