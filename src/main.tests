// These tests run the real main on a simulated machine.
import server/scenarios { becomes_true, check_concurrent, run_command, start_command, write_file }
import ./game { Game }

fn with_game(scene: fn()) { scenarios.run(main, autostart: false, scene) }

test "it answers each line until the player quits" with scenarios {
  with_game(() => {
    run = run_command("", input: "\ndown\r\nquit anyway\nwest\n")
    expect run.exit_code == 0 and run.stderr == ""
    expect run.stdout.starts_with("SUN FOR THE OLD KEEPER\n")
    expect run.stdout.contains("The Bench") and not run.stdout.contains("The Pump")
    expect run.stdout.ends_with("You hang the mittens on the crank.\n\n")
  })
}

test "any bytes get whole lines that fit a terminal" (input: List<u8>) with scenarios {
  with_game(() => {
    run = run_command("", input: concat(["help\n", input]))
    expect run.exit_code == 0 and run.stdout.ends_with("\n")
    expect run.stdout.lines().all(line => line.char_count() <= 76)
  })
}

test "it prompts only at a terminal" with scenarios {
  with_game(() => {
    expect not run_command("", input: "quit\n").stdout.contains("> ")
    expect run_command("", input: "quit\n", has_terminal: true).stdout.contains("> ")
  })
}

test "it answers a line before the next one is typed, and stops without waiting for more"
    with scenarios {
  with_game(() => {
    process = start_command("", has_terminal: true)
    process.type_text("hint\n")
    expect becomes_true(1s, () => process.terminal_output().contains("\n  on it."))
    process.type_text("quit\n")
    expect process.wait_for_exit(1s) == 0
  })
}

test "a row of the timetable that's too long keeps its columns" with scenarios {
  with_game(() => {
    timetable = """
      It's 9:30. As the cranks stand, every day goes like this:
      morning    9:00-11:00  sill 9:00, pump 9:25, bench 9:55, wall 10:25,
                             steps 10:55
      noon      11:00-13:00  pump 11:00, bench 11:30, wall 12:00, steps 12:30
      afternoon 13:00-15:00  wall 13:00, steps 13:30
      """

    expect run_command("", input: "hold the pump\nmirrors\n").stdout.ends_with("{timetable}\n\n")
  })
}

// Checks a reply as it's printed, and returns how many of its rows go on to a second line.
fn expect_columns(reply: Str) -> Int {
  stop_names = ["sill", "pump", "bench", "wall", "steps"]
  shifts = ["morning    9:00-11:00  ", "noon      11:00-13:00  ", "afternoon 13:00-15:00  "]
  rows = reply.lines()[1..].map(line => wrapped(line)).join("\n").lines().map(row => "{row}")
  var carried = 0
  for at, row in rows {
    expect row.size <= 76
    stops = row[23..].trim_suffix(",").split_text(", ").list()
    expect stops.all(stop => stop.split(' ').count() == 2 and stop_names.has(stop.cut(' ').0))
    if shifts.has(row[..23]) { continue }

    // A stop is carried over only if it wouldn't have fitted.
    expect row[..23].is_blank() and rows[at - 1].ends_with(",")
    expect rows[at - 1].size + 1 + stops[0].size + min(stops.size - 1, 1) > 76
    carried += 1
  }

  carried
}

test "however a mirror is aimed, its row keeps its columns and its stops stay whole" {
  var carried = 0
  for (mirror, opens) in [("morning", 0), ("noon", 120), ("afternoon", 240)] {
    for minutes in opens..opens + 120 by 5 {
      for spot in ["sill", "pump", "bench", "wall", "steps"] {
        var game = Game()
        if minutes > 0 { _ = game.respond("wait {minutes}") }
        _ = game.respond("aim {mirror} at {spot}")
        carried += expect_columns(game.respond("mirrors"))
        _ = game.respond("wait until 16")
        carried += expect_columns(game.respond("aim {mirror} at {spot}"))
      }
    }
  }

  expect carried > 0
}

test "nothing that's laid out with spaces is wrapped as prose" {
  var game = Game()
  for line in game.respond(each("help", "map")).lines() {
    if line.contains("  ") { expect wrapped(line) == line }
  }
}

// The ticket's cases, and the paragraphs that come up in more than one place.
const ridge_at_first = """
  The Ridge, 9:00 on day 1
  Three mirrors, each the size of a barn door, and three iron cranks. Behind
  them is the keeper's hut, which is yours now, and her hand sledge. Below,
  the valley is full to the brim with shadow.
  The morning mirror lights one patch of the dark: a bench. Aksel and Hedda
  sit at opposite ends, not speaking. The cat is soaking up the warmth.
  The path goes down.
  """

const bench_in_shadow = """
  The Bench, 9:30 on day 1
  The middle of the square. One bench, facing the ridge, worn pale at both
  ends.
  You're in shadow. The sun is on the school wall.
  You can go north to the stile, east to the school wall and west to the pump.
  """

const bench_in_sun = """
  The Bench, 9:30 on day 1
  The middle of the square. One bench, facing the ridge, worn pale at both
  ends.
  You're standing in the sun. Aksel and Hedda sit at opposite ends, not
  speaking. The cat is soaking up the warmth.
  You can go north to the stile, east to the school wall and west to the pump.
  """

const bench_later = """
  The Bench, 9:45 on day 1
  The middle of the square. One bench, facing the ridge, worn pale at both
  ends.
  You're standing in the sun. Aksel and Hedda sit at opposite ends, not
  speaking. The cat is soaking up the warmth.
  You can go north to the stile, east to the school wall and west to the pump.
  """

const ridge_on_pump = """
  The Ridge, 9:00 on day 1
  Three mirrors, each the size of a barn door, and three iron cranks. Behind
  them is the keeper's hut, which is yours now, and her hand sledge. Below,
  the valley is full to the brim with shadow.
  The morning mirror lights one patch of the dark: a pump, and its long blue
  shadow. The pump is frozen solid. Jorun is busy with her buckets.
  The path goes down.
  """

const quarrel = """
  It's 9:40.

  The bench ticks as it warms. Hedda undoes one button.
  "You might tell that man," she says to you, "that he is sitting on my
  husband's coat."
  Aksel shifts an inch.
  "He made Nils's coffin," she says, in a while, to the mountain. "And then he
  didn't come to see it go in."
  """

const saves_hint = "(Type SAVES to list your saved games, and RESTORE to go on with one.)"

// Runs the game on these lines, and checks all that it prints after the first view of the ridge.
fn expect_sitting(script: Str, replies: Str) {
  run = run_command("", input: script.replace(";", "\n"))
  expect run.exit_code == 0 and run.stderr == ""
  expect run.stdout.cut_text("{ridge_at_first}\n\n").1 == "{replies}\n\n"
}

test "a game is put down in one run, and taken up in the next" with scenarios {
  with_game(() => {
    expect_sitting(
      "aim behind the bench;down;wait;talk to hedda;quit;save;look;quit",
      """
        You lean on the crank. The morning mirror lights one patch of the dark: a
        pump, and its long blue shadow. The pump is frozen solid. Jorun is busy with
        her buckets.

        {bench_in_sun}

        {quarrel}

        "I have no quarrel with anybody," says Hedda, loudly enough for anybody to
        hear.

        You haven't saved. Type SAVE, or QUIT ANYWAY.

        Saved "game": The Bench, 9:45 on day 1.

        {bench_later}

        You hang the mittens on the crank.
        """,
    )

    expect_sitting(
      "saves;save;restore;undo;save the game;load my game;talk to hedda;west;east;save;quit",
      """
        {saves_hint}

        game: The Bench, 9:45 on day 1

        There's already a saved game called "game". Choose another name, or add
        ANYWAY.

        Restored "game".

        {bench_later}

        Undone.

        {ridge_at_first}

        There's already a saved game called "game". Choose another name, or add
        ANYWAY.

        Restored "game".

        {bench_later}

        "It's a public bench," says Hedda. "When the sun's on it I sit there,
        whoever else does. You might stay and keep me company."

        The Pump, 9:55 on day 1
        An iron pump and a trough. Wash Lane runs off to the south, straight as a
        rule.
        You're in shadow. The sun is on the bench. The ice on the spout is thinner,
        but it holds. Jorun is busy with her buckets.
        You can go east to the bench, south to Wash Lane and west to the bakehouse
        sill.

        The Bench, 10:00 on day 1
        You're in shadow. The sun is on the school wall.
        You can go north to the stile, east to the school wall and west to the pump.

        Saved "game": The Bench, 10:00 on day 1.

        You hang the mittens on the crank.
        """,
    )
  })
}

test "any one word is a name" with scenarios {
  with_game(() => {
    expect_sitting(
      "saves;restore;save ../x;save two words;save aaaaaaaaaaaaaaaaaaaaa;restore a/b;save north;down;save quit;save 99999999999999999999;saves;restore north;quit game;quit",
      """
        There are no saved games here.

        There's no saved game called "game".

        A name is one word, of up to 20 letters and digits.

        A name is one word, of up to 20 letters and digits.

        A name is one word, of up to 20 letters and digits.

        A name is one word, of up to 20 letters and digits.

        Saved "north": The Ridge, 9:00 on day 1.

        {bench_in_shadow}

        Saved "quit": The Bench, 9:30 on day 1.

        Saved "99999999999999999999": The Bench, 9:30 on day 1.

        99999999999999999999: The Bench, 9:30 on day 1
        north: The Ridge, 9:00 on day 1
        quit: The Bench, 9:30 on day 1

        Restored "north".

        {ridge_at_first}

        To leave the game, type QUIT by itself.

        You hang the mittens on the crank.
        """,
    )
  })
}

test "files that aren't saved games are listed, and replaced only with ANYWAY" with scenarios {
  with_game(() => {
    write_file("old.keeper", "not a game\n")
    write_file("empty.keeper", "")
    write_file("two words.keeper", "x")
    write_file("notes.txt", "x")
    expect_sitting(
      "down;saves;restore old;restore empty;save old;save old anyway;saves;undo;restore old",
      """
        {saves_hint}

        {bench_in_shadow}

        empty: can't be read
        old: can't be read

        The saved game "old" can't be read.

        The saved game "empty" can't be read.

        There's already a saved game called "old". Choose another name, or add
        ANYWAY.

        Saved "old": The Bench, 9:30 on day 1.

        empty: can't be read
        old: The Bench, 9:30 on day 1

        Undone.

        {ridge_at_first}

        Restored "old".

        {bench_in_shadow}
        """,
    )
  })
}

test "UNDO goes back line by line to the beginning" with scenarios {
  with_game(() => {
    expect_sitting(
      "undo;aim at the pump until noon;aim at the pump;wait until 8;mirrors;xyzzy;undo;down;wait;undo;wait;undo;undo;undo;undo;quit",
      """
        There's nothing to undo.

        The game doesn't know the word "until".

        You lean on the crank. The morning mirror lights one patch of the dark: a
        pump, and its long blue shadow. The pump is frozen solid. Jorun is busy with
        her buckets.

        It's 8:00 on day 2. The sun isn't up yet.

        It's 8:00. As the cranks stand, every day goes like this:
        morning    9:00-11:00  pump 9:00, bench 9:30, wall 10:00, steps 10:30
        noon      11:00-13:00  pump 11:00, bench 11:30, wall 12:00, steps 12:30
        afternoon 13:00-15:00  wall 13:00, steps 13:30

        That isn't something you know how to do. Try HELP.

        Undone.

        {ridge_on_pump}

        {bench_in_sun}

        {quarrel}

        Undone.

        {bench_in_sun}

        {quarrel}

        Undone.

        {bench_in_sun}

        Undone.

        {ridge_on_pump}

        Undone.

        {ridge_at_first}

        There's nothing to undo.

        You hang the mittens on the crank.
        """,
    )
  })
}

test "a SAVE that fails doesn't let QUIT leave" with scenarios {
  with_game(() => {
    write_file("old.keeper", "x")
    write_file("game.keeper/inside.txt", "x")
    expect_sitting(
      "down;save anyway;quit;look;quit anyway;look",
      """
        {saves_hint}

        {bench_in_shadow}

        The game couldn't be saved.

        You haven't saved. Type SAVE, or QUIT ANYWAY.

        {bench_in_shadow}

        You hang the mittens on the crank.
        """,
    )
  })
}

const walkthrough: [u8] = embed "../test/walkthrough.txt"

test "the story is the same in two sittings as in one" with scenarios {
  with_game(() => {
    lines = walkthrough.utf8_lossy().lines().map(line => "{line}\n")
    saved = "Saved \"day1\": The Bedside, 15:05 on day 1.\n\n"
    unbroken = run_command("", input: walkthrough).stdout
    first = run_command("", input: "{lines[..40].join("")}SAVE Day1\n").stdout
    second = run_command("", input: "restore DAY1\n{lines[40..].join("")}").stdout
    (_, some(rest)) =
      second.cut_text("You can go west to the keeper's kitchen.\n\n") else panic("{second}")
    expect first.ends_with(saved) and second.contains("Restored \"day1\".\n\nThe Bedside, 15:05")
    expect "{first.trim_suffix(saved)}{rest}" == unbroken
    expect rest.contains("That lets Berta off.\n\n") and rest.ends_with("THE END\n\n")

    expect_sitting(
      "restore DAY1;talk to signe;inventory;mirrors",
      """
        {saves_hint}

        Restored "day1".

        The Bedside, 15:05 on day 1
        A box bed, a quilt, a window that looks at a rock.
        The sun has gone for today. Signe lies propped on two pillows.
        You can go west to the keeper's kitchen.

        "What's all that clanking on my sledge?" says Signe. "No. It can't be done.
        I've lain here and worked it out."

        You have Signe's mittens and her hand sledge, with Aksel's glue pan.
        Hedda's oak mirror is at the pump, facing south.
        The vestry mirror is in the timber yard, facing east.
        Berta's milk pan is in the keeper's court, facing south.
        Jorun's jam pan is in the keeper's kitchen, facing east.

        It's 15:10. As the cranks stand, every day goes like this:
        morning    9:00-11:00  Hedda holds it on the school wall
        noon      11:00-13:00  Aksel holds it on the school wall
        afternoon 13:00-15:00  Berta holds it on the bench
        """,
    )
  })
}

test "a SAVE that's killed, loses power or meets a bad disk leaves the old game or the new"
    with scenarios {
  with_game(() => {
    _ = run_command("", input: "save mine\n")
    _ = run_command("", input: "save other\n")

    // The game exits with 0 after a SAVE that failed, so this goes by the reply.
    var printed = ""
    simulate(() => {
      printed = run_command("", input: "down\nsave mine anyway\n").stdout
    })

    listed = run_command("", input: "saves\n").stdout
    others = "\nother: The Ridge, 9:00 on day 1\n\n"
    is_old = listed.ends_with("\n\nmine: The Ridge, 9:00 on day 1{others}")
    is_new = listed.ends_with("\n\nmine: The Bench, 9:30 on day 1{others}")
    expect is_old or is_new
    if printed.contains("Saved \"mine\"") { expect is_new }
    if printed.contains("couldn't be saved") { expect is_old }
  })
}

test "of two runs that save under one new name at once, only one does" with scenarios {
  with_game(() => {
    check_concurrent("", "", first_input: "down\nsave mine\n", second_input: "save mine\n")
  })
}
