// Opening a meet: its lock, and the files that are refused.
import server/scenarios { main_host, read_file, run_command, write_file }
import ./driver { save_form }
import ./main
import ./program { add_ann, launch, press }
import ./samples

test "a second copy can't open the same meet" with scenarios {
  scenarios.run(main.main, autostart: false, () => {
    first = launch()
    second = run_command("meet")
    expect second.exit_code == 1 and second.stderr.contains("open in another window")
    press(first, add_ann, "12.50")
    press(launch("other"), "", "Nobody is here yet")
  })
}

// Starts the program on the text, and expects it to give the reason and leave the file alone.
fn check_refused(text: Str, reason: Str) {
  scenarios.run(main.main, autostart: false, () => {
    write_file("meet/board.json", text)
    result = run_command("")
    expect result.exit_code == 1 and result.stderr.contains(reason)
    expect read_file("meet/board.json") == text
  })
}

test "a file that isn't a board is left alone" with scenarios {
  check_refused("shopping list", "board.json isn't valid")
}

fn example_with(name: Str) -> Text {
  newcomer = "\{\"name\": \"{name}\", \"straight\": 12.31},"
  samples.example_file.replace(`{"name": "Tiana`, "{newcomer} \{\"name\": \"Tiana")
}

test "a file with one name spaced in two ways is left alone" with scenarios {
  check_refused(example_with("Alecia  Grant"), "two athletes are named Alecia  Grant")
}

test "a file with a name that can't be seen is left alone" with scenarios {
  (name, place) = each(("Tiana McKenzie", "athletes[9].name"), ("Open Girls", "races[1].name"))
  check_refused(samples.example_file.replace(name, "\u{200b}"), "{place}\": a name can't be blank")
}

test "a name with two spaces in the file opens, and is taken" with scenarios {
  scenarios.run(main.main, autostart: false, () => {
    write_file("meet/board.json", example_with("Zoe  Lee"))
    press(launch(), "1aZoe Lee\r12.31{save_form}", "The name Zoe Lee is taken.")
  })
}

test "a file with a runner who isn't eligible is left alone" with scenarios {
  name = each("Andre Scott", "Zoe Lee")
  saved = with_leader(samples.classed_meet(), "Open Girls", name)
  check_refused(saved, "in Open Girls, {name} isn't of the sex")
}

test "a file with a runner in two classes is left alone" with scenarios {
  var meet = samples.classed_meet()
  samples.place(edit meet, 0, 1, :first, "Jodi-Ann Clarke")
  saved = with_leader(meet, "Class 3 Girls", "Jodi-Ann Clarke")
  check_refused(saved, "in Class 3 Girls, Jodi-Ann Clarke already has a leg in Class 2")
}

// Returns the meet's file, with the name written on the first open leg of the race.
fn with_leader(meet: Board, race_name: Str, name: Str) -> Text {
  saved = board_file.encode(meet)
  (before, some(rest)) = saved.cut_text(race_name) else panic("the race is saved")
  (between, some(after)) = rest.cut_text("null") else panic("it has an open leg")
  "{before}{race_name}{between}\"{name}\"{after}"
}

test "a mistake in the file is told in plain text" with scenarios {
  scenarios.run(main.main, autostart: false, () => {
    write_file("meet/board.json", `{"athletes": [{"name": "Ann", "straight": 1.25}]}`)
    expect run_command("").stderr.contains(`as it is: "athletes[0].straight": must be 5 to 60`)

    // The file's own control characters still don't reach the terminal.
    write_file("meet/board.json", `{"athletes": [], "\u001b[2J": 1}`)
    result = run_command("")
    expect result.stderr.contains("[2J") and not result.stderr.contains("\x1b")
  })
}

test "a board that can't be opened isn't taken for an empty one" with scenarios {
  scenarios.run(main.main, autostart: false, () => {
    saved = board_file.encode(samples.one_team())
    write_file("meet/board.json", saved)
    main_host().edit_disk(disk => disk.denied = ["meet/board.json"])
    result = run_command("")
    expect result.exit_code == 1 and result.stderr.contains("can't read the board")
    main_host().edit_disk(disk => disk.denied = [])
    expect read_file("meet/board.json") == saved
  })
}
