// These tests run the real main on a simulated machine.
import server/scenarios { becomes_true, run_command, start_command }

fn with_game(scene: fn()) { scenarios.run(main, autostart: false, scene) }

test "it answers each line until the player quits" with scenarios {
  with_game(() => {
    run = run_command("", input: "\ndown\r\nquit\nwest\n")
    expect run.exit_code == 0 and run.stderr == ""
    expect run.stdout.starts_with("SUN FOR THE OLD KEEPER\n")
    expect run.stdout.contains("The Bench") and not run.stdout.contains("The Pump")
    expect run.stdout.ends_with("You hang the mittens on the crank.\n\n")
  })
}

test "any bytes get whole lines that fit a terminal" (input: List<u8>) with scenarios {
  with_game(() => {
    run = run_command("", input: concat(["help\n", input]))
    expect run.exit_code == 0 and run.stdout.ends_with("\n")
    expect run.stdout.lines().all(line => line.size <= 76)
  })
}

test "it prompts only at a terminal" with scenarios {
  with_game(() => {
    expect not run_command("", input: "quit\n").stdout.contains("> ")
    expect run_command("", input: "quit\n", has_terminal: true).stdout.contains("> ")
  })
}

test "it answers a line before the next one is typed, and stops without waiting for more"
    with scenarios {
  with_game(() => {
    process = start_command("", has_terminal: true)
    process.type_text("hint\n")
    expect becomes_true(1s, () => process.terminal_output().contains("\n  on it."))
    process.type_text("quit\n")
    expect process.wait_for_exit(1s) == 0
  })
}

test "a row of the timetable that's too long keeps its columns" with scenarios {
  with_game(() => {
    timetable = """
      It's 9:30. As the cranks stand, every day goes like this:
      morning    9:00-11:00  sill 9:00, pump 9:25, bench 9:55, wall 10:25,
                             steps 10:55
      noon      11:00-13:00  pump 11:00, bench 11:30, wall 12:00, steps 12:30
      afternoon 13:00-15:00  wall 13:00, steps 13:30
      """

    expect run_command("", input: "hold the pump\nmirrors\n").stdout.ends_with("{timetable}\n\n")
  })
}
