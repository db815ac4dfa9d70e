// These tests run the real main on a simulated machine, so waiting takes no time.
import server/scenarios { main_host, read_file, run_command, wait, write_file }
import ./driver { clear_field, down, left, right, save_form, to_athlete_field, up }
import ./program { add_ann, finish, launch, leave_full_screen, press, saved_names, screen }
import ./samples

test "README.md's first team comes out as it shows" with scenarios {
  scenarios.run(main, autostart: false, () => {
    program = launch("practice")
    for row in [
      ["Ann", "12.00", "12.30", "13.10", "r"],
      ["Bev", "12.55", "", "", "r"],
      ["Cas", "13.00", "13.11", "", "l"],
      ["Dee", "11.90", "", "", ""],
      ["Eve", "13.20", "13.40", "14.00", ""],
    ] {
      press(program, "a{row.join("\r")}\r{save_form}", row[1])
    }

    press(program, "2{up.repeat(4)}\r\r", "Ann to Bev")
    press(program, "3.80\r3nOpen Girls{save_form}f", "Filled: Team A 51.69 est")
    press(program, right, "Leg 1 Cas: Team A 51.69 est to 51.80 est")
    finish(program, "{left}cq")
    expect program.exit_code() == 0
    expect read_file("practice/team-cards.txt") == """
      Open Girls: Team A
      ==================
      1 start     Eve               right hand     timed  14.00
        baton     never practiced               estimate  +0.40
      2 straight  Dee               left hand      timed  11.90
        baton     never practiced               estimate  +0.40
      3 bend      Ann               right hand     timed  12.30
        baton     3.80 in the zone                 timed  +0.14
      4 straight  Bev               left hand      timed  12.55
      Predicted                                 estimate  51.69

      Pairs to drill
        [ ] Eve to Dee (right hand to left): never practiced
        [ ] Dee to Ann (left hand to right): never practiced

      Reserves
        Cas

      """
  })
}

test "what was entered is there next time, however the program ended" with scenarios {
  ending = each("q", "Ctrl-C", "SIGTERM", "SIGHUP")
  scenarios.run(main, autostart: false, () => {
    first = launch("champs")
    press(first, add_ann, "12.50")
    match ending {
      "q" => first.type_text("q")
      "Ctrl-C" => first.type_text("\x03")
      "SIGTERM" => first.signal(:term)
      else => first.signal(:hup)
    }

    code = first.wait_for_exit(10s)
    if ending == "q" { expect code == 0 }
    if ending == "Ctrl-C" { expect code == 130 }
    expect first.terminal_output().contains(leave_full_screen)
    expect saved_names("champs") == ["Ann"]
    press(launch("champs"), "1", "12.50")
  })
}

test "c saves the team cards" with scenarios {
  scenarios.run(main, autostart: false, () => {
    write_file("meet/board.json", board_file.encode(samples.empty_teams()))
    program = launch()
    press(program, "c", "No team has a runner yet")
    press(program, "fc", "Saved 1 team card in meet/team-cards.txt")
    saved = read_file("meet/team-cards.txt") else panic("there are no cards")
    expect saved.contains("51.69") and saved.contains("[ ] Eve to Dee")

    wait(1s)
    main_host().edit_disk(disk => disk.free_bytes = 0)
    press(program, "c", "Can't save")
    expect read_file("meet/team-cards.txt") == saved
  })
}

test "a copy of a race has its own cards, and is there next time" with scenarios {
  scenarios.run(main, autostart: false, () => {
    write_file("meet/board.json", board_file.encode(samples.heat_meet()))
    first = launch()
    press(first, "N{clear_field}Class 2 Final{save_form}", "Race 2 of 3: Class 2 Final")
    press(first, "c", "Saved 4 team cards")
    printed = read_file("meet/team-cards.txt") else panic("there are no cards")
    expect printed.lines().filter(line => line.contains(": Team ")).join(", ")
      == "Class 2 Girls: Team A, Class 2 Girls: Team B, Class 2 Final: Team A, Class 2 Final: Team B"

    var screens = List<Text>()
    for heading in ["1 of 3: Class 2 Girls", "2 of 3: Class 2 Final", "3 of 3: Open Girls"] {
      press(first, if screens.is_empty() { "[" } else { "]" }, heading)
      screens.push(screen(first))
    }

    first.type_text("q")
    expect first.wait_for_exit(10s) == 0
    second = launch()
    for shown in screens {
      press(second, "", shown)
      second.type_text("]")
    }
  })
}

test "c doesn't leave the card of a team that's gone" with scenarios {
  scenarios.run(main, autostart: false, () => {
    write_file("meet/board.json", board_file.encode(samples.one_team()))
    program = launch()
    press(program, "c", "Saved 1 team card")
    press(program, "Dyc", "there are no cards")
    expect read_file("meet/team-cards.txt") == ""
  })
}

test "sitting out is remembered while a class hides the athlete, even between runs" with scenarios {
  edit_class = "1{down.repeat(7)}\r{to_athlete_field(:class)}{clear_field}"
  scenarios.run(main, autostart: false, () => {
    write_file("meet/board.json", board_file.encode(samples.classed_meet()))
    first = launch()
    press(first, "\ts", "Latoya Henry is sitting this race out.")
    press(first, "{edit_class}1\r", "Straight")
    press(first, "3", "Reserves")
    expect not screen(first).contains("Latoya")
    first.type_text("q")
    expect first.wait_for_exit(10s) == 0

    second = launch()
    expect not screen(second).contains("Latoya")
    press(second, "{edit_class}2\r3", "sits out")
    expect screen(second).lines().any(line => line.contains("Latoya") and line.contains("sits out"))
  })
}

test "it says so if there's no terminal" with scenarios {
  scenarios.run(main, autostart: false, () => {
    result = run_command("")
    expect result.exit_code == 1 and result.stderr.contains("can't use the terminal")
  })
}
