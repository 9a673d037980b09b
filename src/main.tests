// These tests run the real main on a simulated machine.
import server/scenarios { becomes_true, run_command, start_command }

fn with_game(scene: fn()) { scenarios.run(main, autostart: false, scene) }

test "it answers each line until the player quits" with scenarios {
  with_game(() => {
    run = run_command("", input: "\ndown\r\nquit\nwest\n")
    expect run.exit_code == 0 and run.stderr == ""
    expect run.stdout.starts_with("SUN FOR THE OLD KEEPER\n")
    expect run.stdout.contains("The Bench") and not run.stdout.contains("The Pump")
    expect run.stdout.ends_with("You hang the mittens on the crank.\n\n")
  })
}

test "any bytes get whole lines that fit a terminal" (input: List<u8>) with scenarios {
  with_game(() => {
    run = run_command("", input: concat(["help\n", input]))
    expect run.exit_code == 0 and run.stdout.ends_with("\n")
    expect run.stdout.lines().all(line => line.size <= 76)
  })
}

test "it prompts only at a terminal" with scenarios {
  with_game(() => {
    expect not run_command("", input: "quit\n").stdout.contains("> ")
    expect run_command("", input: "quit\n", has_terminal: true).stdout.contains("> ")
  })
}

test "it answers a line before the next one is typed, and stops without waiting for more"
    with scenarios {
  with_game(() => {
    process = start_command("", has_terminal: true)
    process.type_text("hint\n")
    expect becomes_true(1s, () => process.terminal_output().contains("\n  on it."))
    process.type_text("quit\n")
    expect process.wait_for_exit(1s) == 0
  })
}
