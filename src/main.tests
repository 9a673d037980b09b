// These tests run the real main on a simulated machine.
import server/scenarios { becomes_true, check_concurrent, run_command, start_command, write_file }
import ./game { Game }
import ./helpers

fn with_game(scene: fn()) { scenarios.run(main, autostart: false, scene) }

test "it answers each line until the player quits" with scenarios {
  with_game(() => {
    run = run_command("", input: "\ndown\r\nquit anyway\nwest\n")
    expect run.exit_code == 0 and run.stderr == ""
    expect run.stdout.starts_with("SUN FOR THE OLD KEEPER\n")
    expect run.stdout.contains("The Bench") and not run.stdout.contains("The Pump")
    expect run.stdout.ends_with("You hang the mittens on the crank.\n\n")
  })
}

test "any bytes get whole lines that fit a terminal" (input: List<u8>) with scenarios {
  with_game(() => {
    run = run_command("", input: concat(["help\n", input]))
    expect run.exit_code == 0 and run.stdout.ends_with("\n")
    expect run.stdout.lines().all(line => line.char_count() <= 76)
  })
}

test "it prompts only at a terminal" with scenarios {
  with_game(() => {
    expect not run_command("", input: "quit\n").stdout.contains("> ")
    expect run_command("", input: "quit\n", has_terminal: true).stdout.contains("> ")
  })
}

test "it answers a line before the next one is typed, and stops without waiting for more"
    with scenarios {
  with_game(() => {
    process = start_command("", has_terminal: true)
    process.type_text("hint\n")
    expect becomes_true(1s, () => process.terminal_output().contains("\n  on it."))
    process.type_text("quit\n")
    expect process.wait_for_exit(1s) == 0
  })
}

test "a row of the timetable that's too long keeps its columns" with scenarios {
  with_game(() => {
    timetable = """
      It's 9:30. As the cranks stand, every day goes like this:
      morning    9:00-11:00  sill 9:00, pump 9:25, bench 9:55, wall 10:25,
                             steps 10:55
      noon      11:00-13:00  pump 11:00, bench 11:30, wall 12:00, steps 12:30
      afternoon 13:00-15:00  wall 13:00, steps 13:30
      """

    expect run_command("", input: "hold the pump\nmirrors\n").stdout.ends_with("{timetable}\n\n")
  })
}

// Checks a reply as it's printed, and returns how many of its rows go on to a second line.
fn expect_columns(reply: Str) -> Int {
  stop_names = ["sill", "pump", "bench", "wall", "steps"]
  shifts = ["morning    9:00-11:00  ", "noon      11:00-13:00  ", "afternoon 13:00-15:00  "]
  rows = reply.lines()[1..].map(line => wrapped(line)).join("\n").lines().map(row => "{row}")
  var carried = 0
  for at, row in rows {
    expect row.size <= 76
    stops = row[23..].trim_suffix(",").split_text(", ").list()
    expect stops.all(stop => stop.split(' ').count() == 2 and stop_names.has(stop.cut(' ').0))
    if shifts.has(row[..23]) { continue }

    // A stop is carried over only if it wouldn't have fitted.
    expect row[..23].is_blank() and rows[at - 1].ends_with(",")
    expect rows[at - 1].size + 1 + stops[0].size + min(stops.size - 1, 1) > 76
    carried += 1
  }

  carried
}

test "however a mirror is aimed, its row keeps its columns and its stops stay whole" {
  var carried = 0
  for (mirror, opens) in [("morning", 0), ("noon", 120), ("afternoon", 240)] {
    for minutes in opens..opens + 120 by 5 {
      for spot in ["sill", "pump", "bench", "wall", "steps"] {
        var game = Game()
        if minutes > 0 { _ = game.respond("wait {minutes}") }
        _ = game.respond("aim {mirror} at {spot}")
        carried += expect_columns(game.respond("mirrors"))
        _ = game.respond("wait until 16")
        carried += expect_columns(game.respond("aim {mirror} at {spot}"))
      }
    }
  }

  expect carried > 0
}

test "nothing that's laid out with spaces is wrapped as prose" {
  var game = Game()
  for line in game.respond(each("help", "map")).lines() {
    if line.contains("  ") { expect wrapped(line) == line }
  }
}

// The rest of these tests are whole sittings, checked to the letter. First come the paragraphs that
// more than one of them prints.
const ridge_at_first = """
  The Ridge, 9:00 on day 1
  Three mirrors, each the size of a barn door, and three iron cranks. Behind
  them is the keeper's hut, which is yours now, and her hand sledge. Below,
  the valley is full to the brim with shadow.
  The morning mirror lights one patch of the dark: a bench. Aksel and Hedda
  sit at opposite ends, not speaking. The cat is soaking up the warmth.
  The path goes down.
  """

const bench_in_shadow = """
  The Bench, 9:30 on day 1
  The middle of the square. One bench, facing the ridge, worn pale at both
  ends.
  You're in shadow. The sun is on the school wall.
  You can go north to the stile, east to the school wall and west to the pump.
  """

const bench_in_sun = """
  The Bench, 9:30 on day 1
  The middle of the square. One bench, facing the ridge, worn pale at both
  ends.
  You're standing in the sun. Aksel and Hedda sit at opposite ends, not
  speaking. The cat is soaking up the warmth.
  You can go north to the stile, east to the school wall and west to the pump.
  """

const bench_later = """
  The Bench, 9:45 on day 1
  The middle of the square. One bench, facing the ridge, worn pale at both
  ends.
  You're standing in the sun. Aksel and Hedda sit at opposite ends, not
  speaking. The cat is soaking up the warmth.
  You can go north to the stile, east to the school wall and west to the pump.
  """

const ridge_on_pump = """
  The Ridge, 9:00 on day 1
  Three mirrors, each the size of a barn door, and three iron cranks. Behind
  them is the keeper's hut, which is yours now, and her hand sledge. Below,
  the valley is full to the brim with shadow.
  The morning mirror lights one patch of the dark: a pump, and its long blue
  shadow. The pump is frozen solid. Jorun is busy with her buckets.
  The path goes down.
  """

const quarrel = """
  The bench ticks as it warms. Hedda undoes one button.
  "You might tell that man," she says to you, "that he is sitting on my
  husband's coat."
  Aksel shifts an inch.
  "He made Nils's coffin," she says, in a while, to the mountain. "And then he
  didn't come to see it go in."
  """

const pump_in_shadow = """
  The Pump, 9:35 on day 1
  An iron pump and a trough. Wash Lane runs off to the south, straight as a
  rule.
  You're in shadow. The sun is on the school wall. The pump is frozen solid.
  Jorun is busy with her buckets.
  You can go east to the bench, south to Wash Lane and west to the bakehouse
  sill.
  """

const sill_in_shadow = """
  The Bakehouse Sill, 9:40 on day 1
  The west end of the square. The bakehouse has a deep stone sill, and a very
  small woodpile.
  You're in shadow. The sun is on the school wall. A bowl of dough sits out,
  flat as a stone. Berta is kneading, with the hatch open.
  You can go east to the pump.
  """

const steps_in_shadow = """
  The Chapel Steps, 9:50 on day 1
  The east end of the square. Beside the chapel, a gate stands open on the
  churchyard.
  You're in shadow. The sun is on the school wall. Orm is sweeping the steps.
  You can go south to the churchyard and west to the school wall.
  """

const pan_earned = """
  You lean on the crank. The morning mirror lights one patch of the dark: a
  stone sill and half a shop sign. A bowl of dough sits out, flat as a stone.
  Berta is kneading, with the hatch open.

  You wind the noon mirror to its chalk mark.
  noon      11:00-13:00  pump 11:00, bench 11:30, wall 12:00, steps 12:30

  You wind the afternoon mirror to its chalk mark.
  afternoon 13:00-15:00  pump 13:00, bench 13:30, wall 14:00, steps 14:30

  The Bakehouse Sill, 9:40 on day 1
  The west end of the square. The bakehouse has a deep stone sill, and a very
  small woodpile.
  You're in shadow. The sun is on the pump. The dough has risen, and lifted
  its cloth. Berta is kneading, with the hatch open.
  You can go east to the pump.

  Berta shows you one floury knuckle.
  "I pressed it, and it came back," she says. "I'd begun to think it was me.
  That's eleven loaves, and the small one."
  She doesn't say who the small one is for.

  She has a copper milk pan ready for you, bright as a new coin. "Signe always
  said you could bounce it off this. Only across the street, mind."

  The Bench, 9:55 on day 1
  The middle of the square. One bench, facing the ridge, worn pale at both
  ends.
  You're in shadow. The sun is on the pump.
  You can go north to the stile, east to the school wall and west to the pump.

  It's 10:00. You're standing in the sun. Aksel and Hedda sit at opposite
  ends, not speaking. The cat is soaking up the warmth.

  It's 10:10.

  {quarrel}

  The Chapel Steps, 10:20 on day 1
  The east end of the square. Beside the chapel, a gate stands open on the
  churchyard.
  You're in shadow. The sun is on the bench.
  You can go south to the churchyard and west to the school wall.
  """

const saves_hint = "(Type SAVES to list your saved games, and RESTORE to go on with one.)"

fn printed_by(script: Str) -> Text {
  run = run_command("", input: script.replace(";", "\n"))
  expect run.exit_code == 0 and run.stderr == ""
  run.stdout
}

// Runs the game on a script, and checks all that it prints after the first view of the ridge. With
// `after`, that's played first, and its replies are passed over too.
fn expect_sitting(script: Str, replies: Str, after: Str = "") {
  lead_in = if after.is_empty() { "{ridge_at_first}\n\n" } else { printed_by(after) }
  expect printed_by("{after};{script}").cut_text(lead_in).1 == "{replies}\n\n"
}

test "a game is put down in one run, and taken up in the next" with scenarios {
  with_game(() => {
    expect_sitting(
      "aim behind the bench;down;wait;talk to hedda;quit;save;look;quit",
      """
        You lean on the crank. The morning mirror lights one patch of the dark: a
        pump, and its long blue shadow. The pump is frozen solid. Jorun is busy with
        her buckets.

        {bench_in_sun}

        It's 9:40.

        {quarrel}

        "I have no quarrel with anybody," says Hedda, loudly enough for anybody to
        hear.

        You haven't saved. Type SAVE, or QUIT ANYWAY.

        Saved "game": The Bench, 9:45 on day 1.

        {bench_later}

        You hang the mittens on the crank.
        """,
    )

    expect_sitting(
      "saves;save;restore;undo;save the game;load my game;talk to hedda;west;east;save;quit",
      """
        {saves_hint}

        game: The Bench, 9:45 on day 1

        There's already a saved game called "game". Choose another name, or add
        ANYWAY.

        Restored "game".

        {bench_later}

        Undone.

        {ridge_at_first}

        There's already a saved game called "game". Choose another name, or add
        ANYWAY.

        Restored "game".

        {bench_later}

        "It's a public bench," says Hedda. "When the sun's on it I sit there,
        whoever else does. You might stay and keep me company."

        The Pump, 9:55 on day 1
        An iron pump and a trough. Wash Lane runs off to the south, straight as a
        rule.
        You're in shadow. The sun is on the bench. The ice on the spout is thinner,
        but it holds. Jorun is busy with her buckets.
        You can go east to the bench, south to Wash Lane and west to the bakehouse
        sill.

        The Bench, 10:00 on day 1
        You're in shadow. The sun is on the school wall.
        You can go north to the stile, east to the school wall and west to the pump.

        Saved "game": The Bench, 10:00 on day 1.

        You hang the mittens on the crank.
        """,
    )
  })
}

test "any one word is a name" with scenarios {
  with_game(() => {
    expect_sitting(
      "saves;restore;save ../x;save two words;save aaaaaaaaaaaaaaaaaaaaa;restore a/b;save north;down;save quit;save 99999999999999999999;saves;restore north;quit game;quit",
      """
        There are no saved games here.

        There's no saved game called "game".

        A name is one word, of up to 20 letters and digits.

        A name is one word, of up to 20 letters and digits.

        A name is one word, of up to 20 letters and digits.

        A name is one word, of up to 20 letters and digits.

        Saved "north": The Ridge, 9:00 on day 1.

        {bench_in_shadow}

        Saved "quit": The Bench, 9:30 on day 1.

        Saved "99999999999999999999": The Bench, 9:30 on day 1.

        99999999999999999999: The Bench, 9:30 on day 1
        north: The Ridge, 9:00 on day 1
        quit: The Bench, 9:30 on day 1

        Restored "north".

        {ridge_at_first}

        To leave the game, type QUIT by itself.

        You hang the mittens on the crank.
        """,
    )
  })
}

test "files that aren't saved games are listed, and replaced only with ANYWAY" with scenarios {
  with_game(() => {
    write_file("old.keeper", "not a game\n")
    write_file("empty.keeper", "")
    write_file("two words.keeper", "x")
    write_file("notes.txt", "x")
    expect_sitting(
      "down;saves;restore old;restore empty;save old;save old anyway;saves;undo;restore old",
      """
        {saves_hint}

        {bench_in_shadow}

        empty: can't be read
        old: can't be read

        The saved game "old" can't be read.

        The saved game "empty" can't be read.

        There's already a saved game called "old". Choose another name, or add
        ANYWAY.

        Saved "old": The Bench, 9:30 on day 1.

        empty: can't be read
        old: The Bench, 9:30 on day 1

        Undone.

        {ridge_at_first}

        Restored "old".

        {bench_in_shadow}
        """,
    )
  })
}

test "UNDO goes back line by line to the beginning" with scenarios {
  with_game(() => {
    expect_sitting(
      "undo;aim at the pump until noon;aim at the pump;wait until 8;mirrors;xyzzy;undo;down;wait;undo;wait;undo;undo;undo;undo;quit",
      """
        There's nothing to undo.

        The game doesn't know the word "until".

        You lean on the crank. The morning mirror lights one patch of the dark: a
        pump, and its long blue shadow. The pump is frozen solid. Jorun is busy with
        her buckets.

        It's 8:00 on day 2. The sun isn't up yet.

        It's 8:00. As the cranks stand, every day goes like this:
        morning    9:00-11:00  pump 9:00, bench 9:30, wall 10:00, steps 10:30
        noon      11:00-13:00  pump 11:00, bench 11:30, wall 12:00, steps 12:30
        afternoon 13:00-15:00  wall 13:00, steps 13:30

        That isn't something you know how to do. Try HELP.

        Undone.

        {ridge_on_pump}

        {bench_in_sun}

        It's 9:40.

        {quarrel}

        Undone.

        {bench_in_sun}

        It's 9:40.

        {quarrel}

        Undone.

        {bench_in_sun}

        Undone.

        {ridge_on_pump}

        Undone.

        {ridge_at_first}

        There's nothing to undo.

        You hang the mittens on the crank.
        """,
    )
  })
}

test "QUIT doesn't count a save that this run has since replaced" with scenarios {
  with_game(() => {
    expect_sitting(
      "down;save;wait;save;undo;quit;save;quit",
      """
        {bench_in_shadow}

        Saved "game": The Bench, 9:30 on day 1.

        It's 10:00. You're in shadow. The sun is on the chapel steps.

        Saved "game": The Bench, 10:00 on day 1.

        Undone.

        {bench_in_shadow}

        You haven't saved. Type SAVE, or QUIT ANYWAY.

        Saved "game": The Bench, 9:30 on day 1.

        You hang the mittens on the crank.
        """,
    )
  })
}

test "a SAVE that fails doesn't let QUIT leave" with scenarios {
  with_game(() => {
    write_file("old.keeper", "x")
    write_file("game.keeper/inside.txt", "x")
    expect_sitting(
      "down;save anyway;quit;look;quit anyway;look",
      """
        {saves_hint}

        {bench_in_shadow}

        The game couldn't be saved.

        You haven't saved. Type SAVE, or QUIT ANYWAY.

        {bench_in_shadow}

        You hang the mittens on the crank.
        """,
    )
  })
}

test "the story is the same in two sittings as in one" with scenarios {
  with_game(() => {
    first_day = helpers.to_end_of_first_day
    second_day = helpers.to_the_end.trim_prefix("{first_day};")
    saved = "Saved \"day1\": The Bedside, 15:05 on day 1.\n\n"
    unbroken = printed_by(helpers.to_the_end)
    first = printed_by("{first_day};SAVE Day1")
    second = printed_by("restore DAY1;{second_day}")
    (_, some(rest)) =
      second.cut_text("You can go west to the keeper's kitchen.\n\n") else panic("{second}")
    expect first.ends_with(saved) and second.contains("Restored \"day1\".\n\nThe Bedside, 15:05")
    expect "{first.trim_suffix(saved)}{rest}" == unbroken
    expect rest.contains("That lets Berta off.\n\n") and rest.ends_with("THE END\n\n")

    expect_sitting(
      "restore DAY1;talk to signe;inventory;mirrors",
      """
        {saves_hint}

        Restored "day1".

        The Bedside, 15:05 on day 1
        A box bed, a quilt, a window that looks at a rock.
        The sun has gone for today. Signe lies propped on two pillows.
        You can go west to the keeper's kitchen.

        "What's all that clanking on my sledge?" says Signe. "No. It can't be done.
        I've lain here and worked it out."

        You have Signe's mittens and her hand sledge, with Aksel's glue pan.
        Hedda's oak mirror is at the pump, facing south.
        The vestry mirror is in the timber yard, facing east.
        Berta's milk pan is in the keeper's court, facing south.
        Jorun's jam pan is in the keeper's kitchen, facing east.

        It's 15:10. As the cranks stand, every day goes like this:
        morning    9:00-11:00  Hedda holds it on the school wall
        noon      11:00-13:00  Aksel holds it on the school wall
        afternoon 13:00-15:00  Berta holds it on the bench
        """,
    )
  })
}

test "a SAVE that's killed, loses power or meets a bad disk leaves the old game or the new"
    with scenarios {
  with_game(() => {
    _ = run_command("", input: "save mine\n")
    _ = run_command("", input: "save other\n")

    // The game exits with 0 after a SAVE that failed, so this goes by the reply.
    var printed = ""
    simulate(() => {
      printed = run_command("", input: "down\nsave mine anyway\n").stdout
    })

    listed = run_command("", input: "saves\n").stdout
    others = "\nother: The Ridge, 9:00 on day 1\n\n"
    is_old = listed.ends_with("\n\nmine: The Ridge, 9:00 on day 1{others}")
    is_new = listed.ends_with("\n\nmine: The Bench, 9:30 on day 1{others}")
    expect is_old or is_new
    if printed.contains("Saved \"mine\"") { expect is_new }
    if printed.contains("couldn't be saved") { expect is_old }
  })
}

test "of two runs that save under one new name at once, only one does" with scenarios {
  with_game(() => {
    check_concurrent("", "", first_input: "down\nsave mine\n", second_input: "save mine\n")
  })
}

test "WHERE finds anybody, and leaves UNDO nothing to take back" with scenarios {
  with_game(() => {
    expect_sitting(
      "down;where is berta;Where's Jorun?;find orm;WHERE IS THE CAT;where is signe;where are pim and berta;look;undo;undo",
      """
        {bench_in_shadow}

        Berta is at the bakehouse sill.

        Jorun is at the pump.

        Orm is on the chapel steps.

        The cat is at the school wall.

        Signe is in her bed.

        Pim is at the school wall.

        {bench_in_shadow}

        Undone.

        {ridge_at_first}

        There's nothing to undo.
        """,
    )
  })
}

test "GO TO a person walks to them, and can be undone" with scenarios {
  with_game(() => {
    expect_sitting(
      "down;go to berta;where is berta;go to berta;walk to orm;undo;look",
      """
        {bench_in_shadow}

        {sill_in_shadow}

        Berta is here.

        Berta is here.

        The Chapel Steps, 10:00 on day 1
        The east end of the square. Beside the chapel, a gate stands open on the
        churchyard.
        You're standing in the sun. Aksel and Hedda stand well apart, not speaking.
        Orm and the cat are soaking up the warmth.
        You can go south to the churchyard and west to the school wall.

        Undone.

        {sill_in_shadow}

        {sill_in_shadow}
        """,
    )
  })
}

test "somebody may have moved on by the time that you arrive" with scenarios {
  with_game(() => {
    expect_sitting(
      "go to the sill;wait until 9:55;where is aksel;go to aksel;where is aksel;go to the cat;find the cat",
      """
        {sill_in_shadow}

        It's 9:55. You're in shadow. The sun is on the school wall. A bowl of dough
        sits out, flat as a stone. Berta is kneading, with the hatch open.

        Aksel is at the school wall.

        The School Wall, 10:10 on day 1
        A low wall outside the school, scribbled with chalk outlines of where the
        sun has been.
        You're in shadow. The sun is on the chapel steps. There's a jam jar full of
        earth. Pim is doing sums on the wall.
        You can go east to the chapel steps and west to the bench.

        Aksel is on the chapel steps.

        The Chapel Steps, 10:15 on day 1
        The east end of the square. Beside the chapel, a gate stands open on the
        churchyard.
        You're standing in the sun. Aksel and Hedda stand well apart, not speaking.
        Orm and the cat are soaking up the warmth.
        You can go south to the churchyard and west to the school wall.

        The cat is here.
        """,
    )
  })
}

test "at night, only Signe can be found" with scenarios {
  with_game(() => {
    expect_sitting(
      "go to the sill;wait until 18:00;where is berta;go to orm;where is the cat;where is signe;go to signe;where is signe;go to signe",
      """
        {sill_in_shadow}

        It's 18:00. It's night. A bowl of dough sits out, flat as a stone. Berta has
        gone.

        You don't know where Berta is.

        You don't know where Orm is.

        You don't know where the cat is.

        Signe is in her bed.

        The Bedside, 18:45 on day 1
        A box bed, a quilt, a window that looks at a rock.
        It's night. Signe is asleep.
        You can go west to the keeper's kitchen.

        Signe is here.

        You're there already.
        """,
    )
  })
}

test "Berta can be found on her way up, and at the crank" with scenarios {
  with_game(() => {
    expect_sitting(
      "{helpers.to_first_pan};set pan south;go to the pump;wait until 11:25;talk to jorun;go to the bench;wait;ask berta to hold the afternoon mirror on the bench;go to the churchyard;where is berta;where is jorun;wait until 12:30;wait until 13;where is berta;go to berta;where is berta",
      """
        {pan_earned}

        You stand Berta's milk pan facing south. When the sun is here, it will go to
        the churchyard. Coming off copper, it spreads and carries no farther.

        The Pump, 10:35 on day 1
        An iron pump and a trough. Wash Lane runs off to the south, straight as a
        rule.
        You're in shadow. The sun is on the school wall. The ice on the spout is
        thinner, but it holds. Jorun is busy with her buckets.
        You can go east to the bench, south to Wash Lane and west to the bakehouse
        sill.

        It's 11:25. You're standing in the sun. The pump has thawed. Aksel and Hedda
        stand well apart, not speaking. Jorun is busy with her buckets. Berta, Orm
        and the cat are soaking up the warmth.

        Jorun is wet to the shoulders.
        "It coughed, it spat a plug of ice at me, and it ran," she says. "Three
        weeks I've been melting snow in a kettle. I could kiss you. I won't."

        She scours her copper jam pan with a handful of snow, and hangs it on your
        sledge.

        It's 11:30. You're in shadow. The sun is on the bench. The pump has thawed.
        Berta, Jorun, Orm, Aksel, Hedda and the cat have gone.

        The Bench, 11:35 on day 1
        You're standing in the sun. Aksel and Hedda sit at opposite ends, not
        speaking. Berta, Orm and the cat are soaking up the warmth.
        You can go north to the stile, east to the school wall and west to the pump.

        It's 11:45.

        Berta sits with her palms turned up, as if the sun were being weighed out to
        her.
        "The small loaf's for my Liv," she says. "She went down to the coast. I told
        her, if you go, you needn't write." She brushes flour from her knee. "She
        was always an obedient girl."

        She gets out her handkerchief, and puts it away again. "I've good arms. Ask,
        if you want that thing held still. Noon or afternoon."

        Berta will hold the afternoon mirror on the bench, from 13:00 to 15:00 each
        day.

        The Churchyard, 12:00 on day 1
        Slate crosses, shoulder deep in snow. Close under the wall is a mound too
        short for anyone.
        There's no sun here.
        You can go north to the chapel steps and west to Goat Lane.

        Berta is at the stile.

        Jorun is in Wash Lane.

        It's 12:30. The beam comes in from the north. Coming off copper, it spreads
        and carries no farther.

        It's 13:00. There's no sun here. The snow has melted off the short mound.

        Berta is on the ridge.

        The Ridge, 13:45 on day 1
        The afternoon mirror lights one patch of the dark: a bench. Aksel and Hedda
        sit at opposite ends, not speaking. Jorun, Orm, Pim and the cat are soaking
        up the warmth. Berta is at the crank, holding the patch still.
        The path goes down.

        Berta is here.
        """,
    )
  })
}

test "WHERE needs a name, and GO puts a place first" with scenarios {
  with_game(() => {
    expect_sitting(
      "down;where;where is the pump;find breta;go to berta at the pump;go to orm's steps;go to nobody;look",
      """
        {bench_in_shadow}

        Name somebody, as in WHERE IS BERTA.

        Name somebody, as in WHERE IS BERTA.

        Name somebody, as in WHERE IS BERTA.

        {pump_in_shadow}

        {steps_in_shadow}

        Go where? Name a place or a direction.

        {steps_in_shadow}
        """,
    )
  })
}

test "SET and TAKE refuse UNTIL and TILL" with scenarios {
  with_game(() => {
    expect_sitting(
      "{helpers.to_first_pan};set the pan south until noon;i;set the pan south;take the pan till noon;i",
      """
        {pan_earned}

        The game doesn't know the word "until".

        You have Signe's mittens and her hand sledge, with Berta's milk pan.

        You stand Berta's milk pan facing south. When the sun is here, it will go to
        the churchyard. Coming off copper, it spreads and carries no farther.

        The game doesn't know the word "till".

        You have Signe's mittens and her hand sledge, with nothing on it.
        Berta's milk pan is on the chapel steps, facing south.
        """,
    )
  })
}

test "a wait in the bench's last five minutes of sun tells the confidence" with scenarios {
  with_game(() => {
    expect_sitting(
      "wait;wait",
      """
        It's 11:55.

        {quarrel}

        It's 12:00. You're in shadow. The sun is on the school wall. Berta, Orm,
        Aksel, Hedda and the cat have gone after the sun.
        """,
      after: "aim at the steps;down;wait for sun;talk to orm;talk to orm;talk to berta;talk to berta;pet the cat",
    )
  })
}

test "a wait in the bed's last five minutes of sun tells the ending" with scenarios {
  with_game(() => {
    expect_sitting(
      "wait",
      """
        It's 14:55.

        You shift her pillows, so that it falls on her face. She shuts her eyes and
        lifts her chin, the way they all do.
        You wait, in case there's something that she has been saving up to say.
        "You can keep the mittens," she says.
        And later, when you think she's asleep: "Same time tomorrow?"

        Berta posts a small loaf to the coast, with no letter. The answer runs to
        eleven pages.

        Jorun brings the sheets on Friday, and takes off her boots.

        The cat discovers that Orm holds his door a moment at night, and begins
        going in.

        Somebody sweeps Wash Lane right across.

        Pim moves her bean to the foot of Signe's bed. It flowers on a Tuesday. Her
        father comes on the Thursday, which she says is near enough.

        In February the sun clears the mountain by itself, and fills the square from
        end to end. Somebody goes up to the cranks anyway. It still needs help with
        the corners.

        THE END
        """,
      after: helpers.to_last_scene + ";pet the cat".repeat(7),
    )
  })
}

test "the mirror in the yard doesn't answer to the pump's name" with scenarios {
  with_game(() => {
    expect_sitting(
      "take the pump mirror;take the mirror by the pump;turn the pump mirror north;i;take the yard mirror",
      """
        That isn't something you've left here.

        That isn't something you've left here.

        You aren't there.

        You have Signe's mittens and her hand sledge, with Berta's milk pan, Jorun's
        jam pan and Aksel's glue pan.
        Hedda's oak mirror is at the pump, facing south.
        The vestry mirror is in the timber yard, facing east.

        You put the vestry mirror back on the sledge.
        """,
      after: helpers.to_mirror_in_yard,
    )
  })
}

test "a pan from the sledge isn't the one that's standing" with scenarios {
  with_game(() => {
    expect_sitting(
      "take a pan from the sledge;set the pan from the sledge facing west;i",
      """
        That isn't something you've left here.

        You put Berta's milk pan back on the sledge. You stand Jorun's jam pan
        facing west. When the sun is here, it will go to the workshop. Coming off
        copper, it spreads and carries no farther.

        You have Signe's mittens and her hand sledge, with Berta's milk pan and
        Aksel's glue pan.
        Hedda's oak mirror is at the pump, facing south.
        The vestry mirror is in the timber yard, facing east.
        Jorun's jam pan is in the keeper's court, facing west.
        """,
      after: helpers.to_pan_in_court,
    )
  })
}

test "a request that names a second person costs nobody their turn" with scenarios {
  with_game(() => {
    expect_sitting(
      "ask Orm to take Berta's turn at the pump;tell Aksel that Hedda can stop;ask Hedda to hold the pump for Jorun;mirrors;ask Hedda to hold Berta's sill;ask Hedda to hold the village pump",
      """
        Try ASK ORM TO HOLD THE BENCH, or ASK ORM TO STOP.

        Try ASK AKSEL TO HOLD THE BENCH, or ASK AKSEL TO STOP.

        Try ASK HEDDA TO HOLD THE BENCH, or ASK HEDDA TO STOP.

        It's 14:25. As the cranks stand, every day goes like this:
        morning    9:00-11:00  Hedda holds it on the school wall
        noon      11:00-13:00  Aksel holds it on the school wall
        afternoon 13:00-15:00  Berta holds it on the bench

        Hedda will hold the morning mirror on the bakehouse sill, from 9:00 to 11:00
        each day.

        Hedda will hold the morning mirror on the pump, from 9:00 to 11:00 each day.
        """,
      after: helpers.to_three_turns,
    )
  })
}

test "the village pump is the pump, and the village is still the bench" with scenarios {
  with_game(() => {
    expect_sitting(
      "aim at the village pump;aim at the village square;hold the village pump;go to the village bakery;go to the village",
      """
        You lean on the crank. The morning mirror lights one patch of the dark: a
        pump, and its long blue shadow. The pump is frozen solid. Jorun is busy with
        her buckets.

        You lean on the crank. The morning mirror lights one patch of the dark: a
        bench. Aksel and Hedda sit at opposite ends, not speaking. The cat is
        soaking up the warmth.

        You keep the light on the pump, one tooth of the crank at a time.

        It's 9:30. The morning mirror lights one patch of the dark: a pump, and its
        long blue shadow. The ice on the spout is thinner, but it holds. Aksel and
        Hedda stand well apart, not speaking. Jorun is busy with her buckets. The
        cat is soaking up the warmth.

        The Bakehouse Sill, 10:10 on day 1
        The west end of the square. The bakehouse has a deep stone sill, and a very
        small woodpile.
        You're in shadow. The sun is on the bench. A bowl of dough sits out, flat as
        a stone. Berta is kneading, with the hatch open.
        You can go east to the pump.

        The Bench, 10:20 on day 1
        The middle of the square. One bench, facing the ridge, worn pale at both
        ends.
        You're standing in the sun. Aksel and Hedda sit at opposite ends, not
        speaking. Orm and the cat are soaking up the warmth.
        You can go north to the stile, east to the school wall and west to the pump.

        {quarrel}
        """,
    )
  })
}

test "HELP, MAP and HINT are there for a newcomer" with scenarios {
  with_game(() => {
    expect_sitting(
      "help;map;hint;look at berta;look at the cat;look at the pump;talk to hedda;crank west;crank west;crank west;look at berta;wait 20;hint",
      """
        LOOK, LOOK AT BERTA       look around, or closer
        NORTH, SOUTH, EAST, WEST  take a step
        GO TO THE PUMP, UP, DOWN  walk all the way
        FOLLOW                    walk to the patch, or one step along the beam
        WAIT                      until something happens, or for half an hour
        WAIT FOR SUN              or WAIT 20, or WAIT UNTIL 13:00
        TALK TO BERTA             people have more than one thing to say
        WHERE IS BERTA            where she is now (from the ridge, if she's lit)
        GO TO BERTA               walk there, though she may have moved on
        MIRRORS                   where the patch will be, and when
        SLEEP                     climb to the hut and sleep until morning
        MAP, HINT                 if you're lost

        SAVE, SAVE MINE           write the game to a file in this folder
        SAVE MINE ANYWAY          even if that name is taken
        RESTORE, RESTORE MINE     go on with a saved game (LOAD does too)
        SAVES                     list the saved games
        UNDO                      take back the last line that changed the game
        QUIT, QUIT ANYWAY         leave the game once it's saved, or unsaved

        On the ridge:
        AIM AT THE PUMP           or CRANK WEST, CRANK EAST
        AIM NOON AT THE BENCH     set the MORNING, NOON or AFTERNOON mirror ahead
        HOLD                      work the crank, so that the patch stays put

        Once people lend you things:
        SET PAN SOUTH             stand a pan or a mirror here, or turn it
        TAKE                      put it back on the sledge
        INVENTORY                 what you have, and where you left it

        Once they have confided in you:
        ASK ORM TO HOLD THE PUMP  add MORNING, NOON or AFTERNOON to choose the turn
        ASK ORM TO STOP           or he'll go up every day

        Signe has chalked the village on the seat of the sledge. North is up.

                              ridge
                                :
           sill ---- pump --- bench ---- wall ------ steps
                      |                                |
                  Wash Lane            Goat Lane - churchyard
                      |                    |
                     yard -- workshop -- court
                                           |
                                        kitchen --- bedside

        You're on the ridge.

        - Berta's dough wants twenty minutes of sun on the sill.
        - The pump wants fifty minutes of sun in one day. You could HOLD the light
          on it.
        - Pim's bean wants three hours of sun on the school wall, over as many
          days as you like.
        - Orm would like the sun in the churchyard. Something bright on the chapel
          steps would turn it south.
        - Be on the bench when the sun is. The walk down takes half an hour, so
          aim at the pump.
        - Signe lives at the bottom of Goat Lane, beyond the churchyard.

        You can't see Berta from here.

        The cat belongs to nobody. It has never once been late for the sun.

        You can't see the pump from here.

        Your voice won't carry that far.

        You lean on the crank. The morning mirror lights one patch of the dark: a
        pump, and its long blue shadow. The pump is frozen solid. Jorun is busy with
        her buckets.

        You lean on the crank. The morning mirror lights one patch of the dark: a
        stone sill and half a shop sign. A bowl of dough sits out, flat as a stone.
        Berta is kneading, with the hatch open.

        There's only snow that way.

        Berta, the baker. Floury to the elbows, and wearing two cardigans.

        It's 9:20. The morning mirror lights one patch of the dark: a stone sill and
        half a shop sign. The dough has risen, and lifted its cloth. Aksel and Hedda
        stand well apart, not speaking. Berta is kneading, with the hatch open. The
        cat is soaking up the warmth.

        - Berta has something to tell you.
        - The pump wants fifty minutes of sun in one day. You could HOLD the light
          on it.
        - Pim's bean wants three hours of sun on the school wall, over as many
          days as you like.
        - Orm would like the sun in the churchyard. Something bright on the chapel
          steps would turn it south.
        - Be on the bench when the sun is. The walk down takes half an hour, so
          aim at the pump.
        - Signe lives at the bottom of Goat Lane, beyond the churchyard.
        """,
    )
  })
}

test "a mirror's name, a place or a time that can't be made out is refused" with scenarios {
  with_game(() => {
    expect_sitting(
      "aim mirror 2 at the pump;aim at the sill first;aim the third at the sill;aim the middle mirror behind the wall;turn the mirror from the bench to the pump;crank west 2;aim north of the bench;aim at the yard;hold the pan on the pump;mirrors;thaw the pump;run to Berta;wait until half past eleven;wait 20 minutes until noon;head for the yard;east;go to the workshop;follow;wait in the square;wait in the village for 10 minutes;wait until 8 in the evening;go to the bedside;talk to signe",
      """
        Which mirror? They're MORNING, NOON and AFTERNOON.

        Which mirror? They're MORNING, NOON and AFTERNOON.

        You wind the afternoon mirror to its chalk mark.
        afternoon 13:00-15:00  sill 13:00, pump 13:30, bench 14:00, wall 14:30

        You wind the noon mirror to its chalk mark.
        noon      11:00-13:00  bench 11:00, wall 11:30, steps 12:00

        You lean on the crank. The morning mirror lights one patch of the dark: a
        pump, and its long blue shadow. The pump is frozen solid. Jorun is busy with
        her buckets.

        The game doesn't know the word "2".

        The game doesn't know the word "north".

        The ridge mirrors can only reach the square.

        That has no crank.

        It's 9:00. As the cranks stand, every day goes like this:
        morning    9:00-11:00  pump 9:00, bench 9:30, wall 10:00, steps 10:30
        noon      11:00-13:00  bench 11:00, wall 11:30, steps 12:00
        afternoon 13:00-15:00  sill 13:00, pump 13:30, bench 14:00, wall 14:30

        That isn't something you know how to do. Try HELP.

        That isn't something you know how to do. Try HELP.

        Until when? Try WAIT UNTIL 13:00.

        Until when? Try WAIT UNTIL 13:00.

        The Timber Yard, 9:45 on day 1
        Planks, stacked and greying. The joiner's workshop takes up the east side.
        There's no sun here.
        You can go north to Wash Lane.

        The workshop's doors are locked.

        The workshop's doors are locked.

        There's no light here to follow.

        You aren't there.

        It's 9:55. There's no sun here.

        It's 20:00. It's night.

        The Bedside, 20:50 on day 1
        A box bed, a quilt, a window that looks at a rock.
        It's night. Signe is asleep.
        You can go west to the keeper's kitchen.

        Let her sleep.
        """,
    )
  })
}

test "a request with two things wrong gets the refusal that comes first" with scenarios {
  with_game(() => {
    expect_sitting(
      "ask Hedda to hold the pump for Jorun xyzzy;ask Hedda if I can hold the pump xyzzy;ask Hedda to hold the pump for Jorun until noon;ask Hedda not to hold the pump;ask Hedda and Aksel to hold the yard;ask Hedda to hold the oak mirror on the pump;tell Hedda to stop the noon mirror;ask Jorun to hold noon on the pump;ask Pim to hold the pump;ask Orm to stop;ask Hedda to hold Orm's bit of the wall;ask Hedda to hold the sill of the baker;ask Orm to hold afternoon on the wall;mirrors",
      """
        The game doesn't know the word "xyzzy".

        Try ASK HEDDA TO HOLD THE BENCH, or ASK HEDDA TO STOP.

        The game doesn't know the word "until".

        Try ASK HEDDA TO HOLD THE BENCH, or ASK HEDDA TO STOP.

        Hold it where? Try ASK HEDDA TO HOLD THE BENCH.

        That has no crank.

        Hedda's turn is at the morning mirror.

        Jorun has work to do until 13:00.

        "I can't reach," says Pim. "I've tried."

        Orm hasn't promised you a turn.

        Hedda will hold the morning mirror on the school wall, from 9:00 to 11:00
        each day.

        Hedda will hold the morning mirror on the bakehouse sill, from 9:00 to 11:00
        each day.

        Orm will hold the afternoon mirror on the school wall, from 13:00 to 15:00
        each day. That lets Berta off.

        It's 14:25. As the cranks stand, every day goes like this:
        morning    9:00-11:00  Hedda holds it on the bakehouse sill
        noon      11:00-13:00  Aksel holds it on the school wall
        afternoon 13:00-15:00  Orm holds it on the school wall
        """,
      after: helpers.to_three_turns,
    )
  })
}

test "SET and TAKE go by what is named, and say where the light will go" with scenarios {
  with_game(() => {
    expect_sitting(
      "south;set pan east;set the vestry mirror east;take it until noon;set off north;take Berta's mirror;take the court's old pan;take the kitchen's old pan;set it east;go to the stile;set pan south;go to the bench;set pan north;set pan at the sill;i",
      """
        The Kitchen, 14:55 on day 1
        You stoop under the beams. A stove, one chair, and other people's covered
        dishes. A doorway opens to the east.
        There's no sun here.
        You can go north to the keeper's court and east to the keeper's bedside.

        You stand Jorun's jam pan facing east. When the sun is here, it will go to
        the keeper's bedside.

        You have nothing like that on the sledge.

        The game doesn't know the word "until".

        You have nothing like that on the sledge.

        That isn't something you've left here.

        That isn't something you've left here.

        You put Jorun's jam pan back on the sledge.

        You stand Jorun's jam pan facing east. When the sun is here, it will go to
        the keeper's bedside.

        The Stile, 15:30 on day 1
        A stile, worn to a shine. You can smell the village's smoke.
        The sun has gone for today.
        You can go north to the spring and south to the bench.

        The wind would have it. It's wanted in the village.

        The Bench, 15:35 on day 1
        The sun has gone for today. Aksel and Hedda are arguing comfortably. The cat
        is here.
        You can go north to the stile, east to the school wall and west to the pump.

        You stand Aksel's glue pan facing north. When the sun is here, it will go
        nowhere. It's lost on the hillside.

        You stand Aksel's glue pan facing west. When the sun is here, it will go to
        the pump, Wash Lane, the timber yard, the workshop, the keeper's court, the
        keeper's kitchen and the keeper's bedside.

        You have Signe's mittens and her hand sledge, with nothing on it.
        Hedda's oak mirror is at the pump, facing south.
        Aksel's glue pan is at the bench, facing west.
        The vestry mirror is in the timber yard, facing east.
        Berta's milk pan is in the keeper's court, facing south.
        Jorun's jam pan is in the keeper's kitchen, facing east.
        """,
      after: helpers.to_pan_in_court,
    )
  })
}

test "Jorun's sheets stop a held beam, and draw people to Wash Lane" with scenarios {
  with_game(() => {
    expect_sitting(
      "sleep;go to wash lane;ask jorun to hold noon on the pump;go to the ridge;ask hedda to hold the pump;look at jorun;aim at the sill;go to wash lane;follow;wait until 13",
      """
        You sleep in the hut, in the hollow that Signe left in the mattress.

        The Ridge, 8:30 on day 2
        The sun isn't up yet.
        The path goes down.

        Wash Lane, 9:10 on day 2
        Narrow and straight, with lines strung across it. Two front doors stand side
        by side. The snow before each has been swept exactly to the middle.
        There's no sun here. Sheets hang right across the lane. Jorun is here.
        You can go north to the pump and south to the timber yard.

        Jorun has work to do until 13:00.

        The Ridge, 9:50 on day 2
        The morning mirror lights one patch of the dark: a low wall, and a row of
        small pegs. The earth in a jam jar has a crack in it. Pim is doing sums on
        the wall. Aksel and the cat are soaking up the warmth. Hedda is at the
        crank, holding the patch still.
        The path goes down.

        Hedda will hold the morning mirror on the pump, from 9:00 to 11:00 each day.

        Jorun, who takes in washing. She keeps her red hands in her armpits.

        Hedda has that crank. You could ask.

        Wash Lane, 10:30 on day 2
        The beam comes in from the north. It ends on Jorun's sheets, which glow like
        a lamp. Sheets hang right across the lane. Jorun, Orm and the cat are
        soaking up the warmth.
        You can go north to the pump and south to the timber yard.

        This is as far as the light goes.

        It's 13:00. There's no sun here. Jorun, Orm and the cat have gone.
        """,
      after: helpers.to_end_of_first_day,
    )
  })
}

test "Signe gets a glimpse when nobody has the crank" with scenarios {
  with_game(() => {
    expect_sitting(
      "sleep;wait until 13:05;ask berta to stop;sleep;aim afternoon at the pump;go to the bedside;wait for sun;wait;talk to signe;hint",
      """
        You sleep in the hut, in the hollow that Signe left in the mattress.

        The Ridge, 8:30 on day 2
        The sun isn't up yet.
        The path goes down.

        It's 13:05. The afternoon mirror lights one patch of the dark: a bench.
        Jorun, Orm, Pim, Hedda and the cat are soaking up the warmth. Berta is at
        the crank, holding the patch still.

        Berta will leave the afternoon mirror to drift. It swings back to your chalk
        mark.

        You sleep in the hut, in the hollow that Signe left in the mattress.

        The Ridge, 8:30 on day 3
        The sun isn't up yet.
        The path goes down.

        You wind the afternoon mirror to its chalk mark.
        afternoon 13:00-15:00  pump 13:00, bench 13:30, wall 14:00, steps 14:30

        The Bedside, 9:35 on day 3
        There's no sun here. Signe lies propped on two pillows.
        You can go west to the keeper's kitchen.

        It's 13:00. The beam comes in from the west. It lies across the bed. Signe
        lies propped on two pillows.

        A piece of the sun has got onto the bed. Signe keeps still, as you would for
        a bird. It shivers with every yard that it has come, and it's already
        creeping toward the edge of the quilt.
        "Nobody on the crank," she says, when she can. "You can't be at both ends,
        you know. Ask somebody."

        It's 13:30. There's no sun here. Signe lies propped on two pillows.

        "Get somebody on the crank," says Signe, "and then come and sit with me."

        - Pim has something to tell you.
        - The way to Signe's bed is ready. ASK someone to hold the sun where it
          begins, and be at her bedside during their turn. If it goes by Wash Lane,
          mind the sheets.
        """,
      after: helpers.to_end_of_first_day,
    )
  })
}

test "a file isn't this run's once its RESTORE is undone, unless it was this run's already"
    with scenarios {
  with_game(() => {
    expect_sitting(
      "down;save mine",
      """
        {bench_in_shadow}

        Saved "mine": The Bench, 9:30 on day 1.
        """,
    )

    expect_sitting(
      "restore mine;undo;save mine;restore mine;west;restore mine;undo;save mine;undo 2;saves please;undo;undo;save mine;saves;quit",
      """
        {saves_hint}

        Restored "mine".

        {bench_in_shadow}

        Undone.

        {ridge_at_first}

        There's already a saved game called "mine". Choose another name, or add
        ANYWAY.

        Restored "mine".

        {bench_in_shadow}

        {pump_in_shadow}

        Restored "mine".

        {bench_in_shadow}

        Undone.

        {pump_in_shadow}

        Saved "mine": The Pump, 9:35 on day 1.

        To take back a line, type UNDO by itself.

        To list your saved games, type SAVES by itself.

        Undone.

        {bench_in_shadow}

        Undone.

        {ridge_at_first}

        Saved "mine": The Ridge, 9:00 on day 1.

        mine: The Ridge, 9:00 on day 1

        You hang the mittens on the crank.
        """,
    )
  })
}
