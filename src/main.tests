// These tests run the real main on a simulated machine.
import server/scenarios { becomes_true, run_command, start_command }
import ./game { Game }

fn with_game(scene: fn()) { scenarios.run(main, autostart: false, scene) }

test "it answers each line until the player quits" with scenarios {
  with_game(() => {
    run = run_command("", input: "\ndown\r\nquit anyway\nwest\n")
    expect run.exit_code == 0 and run.stderr == ""
    expect run.stdout.starts_with("SUN FOR THE OLD KEEPER\n")
    expect run.stdout.contains("The Bench") and not run.stdout.contains("The Pump")
    expect run.stdout.ends_with("You hang the mittens on the crank.\n\n")
  })
}

test "any bytes get whole lines that fit a terminal" (input: List<u8>) with scenarios {
  with_game(() => {
    run = run_command("", input: concat(["help\n", input]))
    expect run.exit_code == 0 and run.stdout.ends_with("\n")
    expect run.stdout.lines().all(line => line.char_count() <= 76)
  })
}

test "it prompts only at a terminal" with scenarios {
  with_game(() => {
    expect not run_command("", input: "quit\n").stdout.contains("> ")
    expect run_command("", input: "quit\n", has_terminal: true).stdout.contains("> ")
  })
}

test "it answers a line before the next one is typed, and stops without waiting for more"
    with scenarios {
  with_game(() => {
    process = start_command("", has_terminal: true)
    process.type_text("hint\n")
    expect becomes_true(1s, () => process.terminal_output().contains("\n  on it."))
    process.type_text("quit\n")
    expect process.wait_for_exit(1s) == 0
  })
}

test "a row of the timetable that's too long keeps its columns" with scenarios {
  with_game(() => {
    timetable = """
      It's 9:30. As the cranks stand, every day goes like this:
      morning    9:00-11:00  sill 9:00, pump 9:25, bench 9:55, wall 10:25,
                             steps 10:55
      noon      11:00-13:00  pump 11:00, bench 11:30, wall 12:00, steps 12:30
      afternoon 13:00-15:00  wall 13:00, steps 13:30
      """

    expect run_command("", input: "hold the pump\nmirrors\n").stdout.ends_with("{timetable}\n\n")
  })
}

// Checks a reply as it's printed, and returns how many of its rows go on to a second line.
fn expect_columns(reply: Str) -> Int {
  stop_names = ["sill", "pump", "bench", "wall", "steps"]
  shifts = ["morning    9:00-11:00  ", "noon      11:00-13:00  ", "afternoon 13:00-15:00  "]
  rows = reply.lines()[1..].map(line => wrapped(line)).join("\n").lines().map(row => "{row}")
  var carried = 0
  for at, row in rows {
    expect row.size <= 76
    stops = row[23..].trim_suffix(",").split_text(", ").list()
    expect stops.all(stop => stop.split(' ').count() == 2 and stop_names.has(stop.cut(' ').0))
    if shifts.has(row[..23]) { continue }

    // A stop is carried over only if it wouldn't have fitted.
    expect row[..23].is_blank() and rows[at - 1].ends_with(",")
    expect rows[at - 1].size + 1 + stops[0].size + min(stops.size - 1, 1) > 76
    carried += 1
  }

  carried
}

test "however a mirror is aimed, its row keeps its columns and its stops stay whole" {
  var carried = 0
  for (mirror, opens) in [("morning", 0), ("noon", 120), ("afternoon", 240)] {
    for minutes in opens..opens + 120 by 5 {
      for spot in ["sill", "pump", "bench", "wall", "steps"] {
        var game = Game()
        if minutes > 0 { _ = game.respond("wait {minutes}") }
        _ = game.respond("aim {mirror} at {spot}")
        carried += expect_columns(game.respond("mirrors"))
        _ = game.respond("wait until 16")
        carried += expect_columns(game.respond("aim {mirror} at {spot}"))
      }
    }
  }

  expect carried > 0
}

test "nothing that's laid out with spaces is wrapped as prose" {
  var game = Game()
  for line in game.respond(each("help", "map")).lines() {
    if line.contains("  ") { expect wrapped(line) == line }
  }
}
