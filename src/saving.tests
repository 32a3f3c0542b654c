// These tests run whole copies of the program on a simulated machine.
import extra/tui
import server/scenarios {
  HostProcess, becomes_true, power_loss, read_file, set_disk_fault, start_command, wait, write_file,
}
import ./driver { rename_to_tern }
import ./main
import ./voyage { Voyage }

fn screen(process: HostProcess) -> Text {
  var pane = tui.Pane.new(80, 24, 0)
  _ = pane.push(process.terminal_output().bytes)
  pane.frame(0).text()
}

fn start_on_file() -> HostProcess {
  process = start_command("voyage.json", has_terminal: true)
  expect becomes_true(1s, () => screen(process).contains("Statement"))
  process
}

fn ship_on_disk() -> Text {
  Voyage.from_file(read_file("voyage.json") else "").terms.ship
}

test "of two copies that change one file at once, one saves and the other says so" with scenarios {
  scenarios.run(main.main, autostart: false, () => {
    // The file may be one that both are about to create.
    if each(true, false) { write_file("voyage.json", Voyage.example().to_file()) }
    tern = start_on_file()
    gull = start_on_file()
    tern.type_text(rename_to_tern)
    gull.type_text(rename_to_tern.replace("Tern", "Gull"))
    wait(5s)

    (winner, loser, lost) = if ship_on_disk() == "Tern" {
      (tern, gull, "Gull")
    } else {
      (gull, tern, "Tern")
    }

    expect screen(loser).contains("Not saved: another program has changed the file")
    winner.type_text("q")
    loser.type_text("q")
    expect winner.wait_for_exit(1s) == 0 and loser.wait_for_exit(1s) == 1
    expect loser.terminal_output().contains(`"ship": "` + lost)
    expect ship_on_disk() == if lost == "Gull" { "Tern" } else { "Gull" }
  })
}

test "a change is saved once a bad disk recovers, and outlasts a power cut" with scenarios {
  scenarios.run(main.main, autostart: false, () => {
    write_file("voyage.json", Voyage.example().to_file())
    process = start_on_file()
    set_disk_fault(each(:full, :error, :error_after(1)))
    process.type_text(rename_to_tern)
    expect becomes_true(1s, () => screen(process).contains("Not saved"))
    set_disk_fault(:ok)
    expect becomes_true(2100ms, () => not screen(process).contains("Not saved"))
    power_loss()
    expect ship_on_disk() == "Tern"
  })
}

test "whatever fails during a save, the file holds the old voyage or the new" with scenarios {
  scenarios.run(main.main, autostart: false, () => {
    write_file("voyage.json", Voyage.example().to_file())
    process = start_on_file()
    simulate(() => {
      process.type_text(rename_to_tern)
      wait(100ms)
    })

    power_loss()
    expect ship_on_disk() is "MV Alder Bay" | "Tern"
  })
}

test "a version that someone else has put back isn't overwritten" with scenarios {
  scenarios.run(main.main, autostart: false, () => {
    write_file("voyage.json", Voyage.example().to_file())
    process = start_on_file()
    process.type_text(rename_to_tern)
    expect becomes_true(1s, () => ship_on_disk() == "Tern")
    wait(1s)

    restored: Text = each(Voyage.example().to_file(), "no longer a voyage")
    write_file("voyage.json", restored)
    process.type_text(rename_to_tern.replace("Tern", "Gull"))
    wait(5s)
    expect screen(process).contains("Not saved: another program has changed the file")
    expect read_file("voyage.json") == restored
  })
}

test "undoing a change whose save failed undoes it on disk too" with scenarios {
  scenarios.run(main.main, autostart: false, () => {
    write_file("voyage.json", Voyage.example().to_file())
    process = start_on_file()

    // The new file takes the old one's place, and then the folder's sync fails.
    set_disk_fault(:error_after(1))
    process.type_text(rename_to_tern)
    expect becomes_true(1s, () => screen(process).contains("Not saved"))
    expect ship_on_disk() == "Tern"

    set_disk_fault(:ok)
    process.type_text("uq")
    expect process.wait_for_exit(1s) == 0 and ship_on_disk() == "MV Alder Bay"
    power_loss()
    expect ship_on_disk() == "MV Alder Bay"
  })
}
