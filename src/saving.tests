// Saving through power cuts, a full disk and changes that are made to the file elsewhere.
import file_details
import random
import sim
import server/scenarios {
  becomes_true, main_host, power_loss, read_file, remove_file, wait, write_file,
}
import ./board_file
import ./driver { down, save_form }
import ./main
import ./program { add_ann, finish, launch, leave_full_screen, press, saved_names, screen }
import ./samples

test "a change survives a power cut a second later" with scenarios {
  scenarios.run(main.main, autostart: false, () => {
    press(launch(), add_ann, "12.50")
    wait(1s)
    power_loss()
    expect saved_names() == ["Ann"]
  })
}

test "a power cut around a save leaves the old board or the new" with scenarios {
  delay = save_delay + 1ms * each(-20..20)
  scenarios.run(main.main, autostart: false, () => {
    program = launch()
    press(program, add_ann, "12.50")
    wait(1s)
    program.type_text("aBev\r13{save_form}")
    wait(delay)
    power_loss()
    expect saved_names() == ["Ann"] or saved_names() == ["Ann", "Bev"]
  })
}

test "a full disk is reported until a save works" with scenarios {
  scenarios.run(main.main, autostart: false, () => {
    program = launch()
    main_host().edit_disk(disk => disk.free_bytes = 0)
    press(program, add_ann, "NOT SAVED")
    main_host().edit_disk(disk => disk.free_bytes = 1 << 20)
    expect becomes_true(2s, () => not screen(program).contains("NOT SAVED"))
    expect saved_names() == ["Ann"]
  })
}

test "a folder's long name doesn't hide why a save failed" with scenarios {
  scenarios.run(main.main, autostart: false, () => {
    program = launch("Documents/track-and-field/relays/gibson-mccook-2027")
    main_host().edit_disk(disk => disk.free_bytes = 0)
    press(program, add_ann, "the disk is full")
  })
}

test "a move that has no times to report doesn't hide why a save failed" with scenarios {
  scenarios.run(main.main, autostart: false, () => {
    write_file("meet/board.json", board_file.encode(samples.one_team()))
    program = launch()
    main_host().edit_disk(disk => disk.free_bytes = 0)
    press(program, "r", "Team A 51.90 est to open")
    press(program, "{down}{down}r", "2 legs open")
    press(program, "", "the disk is full")
  })
}

test "either file's failed save has its whole reason, wherever the meet is" with scenarios {
  (key, file) = each(("t", "board.json"), ("c", "team-cards.txt"))
  folder = "{"relays/".repeat(each(0..16))}meet"
  scenarios.run(main.main, autostart: false, () => {
    write_file("{folder}/board.json", board_file.encode(samples.one_team()))
    program = launch(folder)
    main_host().edit_disk(disk => disk.free_bytes = 0)
    press(program, key, "the disk is full")
    expect screen(program).contains(file)
  })
}

test "a move has its preview while the disk is full" with scenarios {
  scenarios.run(main.main, autostart: false, () => {
    write_file("meet/board.json", board_file.encode(samples.one_team()))
    program = launch()
    main_host().edit_disk(disk => disk.free_bytes = 0)
    press(program, "t[", "Can't save")
    press(program, "\t", "Team A 51.90 est to 53.16 est")
    expect screen(program).contains("NOT SAVED")
  })
}

test "a board that can't be saved is printed at the end" with scenarios {
  scenarios.run(main.main, autostart: false, () => {
    program = launch()
    main_host().edit_disk(disk => disk.free_bytes = 0)
    program.type_text("{add_ann}q")
    expect program.wait_for_exit(10s) == 1
    expect program.terminal_output().contains(`"name": "Ann"`)
  })
}

const says_changed = "board.json was changed elsewhere"

// Returns how many teams the first race has in the text of a board.
fn team_count(text: Text?) -> Int {
  board_file.decode(text else panic("there's no board")).races[0].teams.size
}

test "a window whose folder was renamed leaves alone the new meet of that name" with scenarios {
  scenarios.run(main.main, autostart: false, () => {
    write_file("meet/board.json", samples.example_file)
    first = launch()
    io.rename("meet", "meet-old")
    second = launch()
    press(second, "aAnn Lee\r12{save_form}", "12.00")
    wait(1s)
    press(first, "t", "NOT SAVED")
    expect screen(first).contains(says_changed)
    for program in [second, first] { program.type_text("q") }
    expect second.wait_for_exit(10s) == 0 and first.wait_for_exit(10s) == 1

    printed = first.stdout().cut_text(leave_full_screen).1 else panic("it left the screen")
    expect team_count(printed[(printed.find('{') else 0)..=(printed.find_last('}') else 0)]) == 3
    expect first.stderr().contains("printed above: {says_changed}")
    expect saved_names() == ["Ann Lee"]
    expect read_file("meet-old/board.json") == samples.example_file
  })
}

test "an edit by hand is left alone, until the file is put back or deleted" with scenarios {
  scenarios.run(main.main, autostart: false, () => {
    write_file("meet/board.json", samples.example_file)
    program = launch()
    press(program, "t", "Team C")
    wait(1s)
    kept = read_file("meet/board.json") else panic("it was saved")
    edited = kept.replace("12.31", "12.00")
    write_file("meet/board.json", edited)
    press(program, "t", "NOT SAVED")
    for text in [edited, "\{"] {
      write_file("meet/board.json", text)
      wait(1s)
      expect screen(program).contains(says_changed) and read_file("meet/board.json") == text
    }

    write_file("meet/board.json", kept)
    expect becomes_true(2s, () => not screen(program).contains("NOT SAVED"))
    expect team_count(read_file("meet/board.json")) == 4

    remove_file("meet/board.json")
    program.type_text("t")
    wait(1s)
    expect team_count(read_file("meet/board.json")) == 5
  })
}

test "a board that turns up behind a link, after the meet opened empty, is left alone"
    with scenarios {
  scenarios.run(main.main, autostart: false, () => {
    io.make_folders("meet")
    file_details.make_symlink("real.json", "meet/board.json")
    program = launch()
    press(program, "", "Nobody is here yet")
    write_file("meet/real.json", samples.example_file)
    press(program, "aAnn Lee\r12{save_form}", "NOT SAVED")
    program.type_text("q")
    expect program.wait_for_exit(10s) == 1
    expect read_file("meet/real.json") == samples.example_file
  })
}

test "c saves the cards over a board.json that was changed, which matters only after a change"
    with scenarios {
  is_filled = each(false, true)
  scenarios.run(main.main, autostart: false, () => {
    write_file("meet/board.json", samples.example_file)
    program = launch()
    write_file("meet/board.json", "\{")
    if is_filled { press(program, "F", "NOT SAVED") }
    press(program, "c", if is_filled { "Saved 2 team cards" } else { "Saved 1 team card" })
    wait(1s)
    finish(program, "q")
    expect program.exit_code() == if is_filled { 1 } else { 0 }
    expect program.terminal_output().contains("NOT SAVED") == is_filled
    expect read_file("meet/team-cards.txt")?.count(": Team ") == if is_filled { 2 } else { 1 }
    expect read_file("meet/board.json") == "\{"
  })
}

test "whatever happens to the file, a save replaces only what the window last read or saved" (
  seed: u64,
) with scenarios {
  set_time_limit(120s)
  scenarios.run(main.main, autostart: false, () => {
    var rng = random.new(seed), meet = samples.one_team()
    var texts: List<Text> = [board_file.encode(meet)]
    write_file("meet/board.json", texts[0])
    program = launch()
    var own = copy texts[0], held: Text? = own, is_waiting = false, is_full = false
    for _ in 0..10 {
      match rng.below(8) {
        0..=2 => {
          program.type_text("t")
          meet.add_team(0)
          texts.push(board_file.encode(meet))
          is_waiting = true
        }
        3 => is_full = not is_full
        4 => held = none
        5 => held = own
        6 => held = ["", "{own} ", own.replace("Ann", "Amy")][rng.below(3)]
        else => held = texts[rng.below(texts.size)]  // It may be one that was never saved.
      }

      if held is some(text) {
        write_file("meet/board.json", text)
      } else {
        remove_file("meet/board.json")
      }

      main_host().edit_disk(disk => disk.free_bytes = if is_full { 0 } else { 1 << 20 })
      wait(500ms)
      if is_waiting and not is_full and (held is none or held == own) {
        own = board_file.encode(meet)
        (held, is_waiting) = (own, false)
      }

      expect read_file("meet/board.json") == held
      expect screen(program).contains("NOT SAVED") == is_waiting
    }

    program.type_text("q")
    expect program.wait_for_exit(10s) == if is_waiting { 1 } else { 0 }
    expect read_file("meet/board.json") == held
  })
}

test "of two windows that save to one file at once, one is saved and the other says so"
    with scenarios {
  operation = each(1..=40)
  scenarios.run(main.main, autostart: false, () => {
    first = launch()
    io.rename("meet", "meet-old")
    second = launch()
    (_, overlap) = sim.pause_at_file_operation(
      operation,
      1s,
      () => finish(first, "{add_ann}q"),
      _ => finish(second, "aBev\r13{save_form}q"),
    )

    if operation == 40 { expect overlap is none }  // So no operation was left out.
    if overlap is none { finish(second, "aBev\r13{save_form}q") }
    expect (saved_names(), first.exit_code(), second.exit_code()) is (["Ann"], some(0), some(1))
      | (["Bev"], some(1), some(0))
  })
}

test "a save that fails at any point isn't taken for a change made elsewhere" with scenarios {
  (call, keys) = (each(0..40), each("", "t", "u"))
  later_failures = List.filled(each(0, 20), 0)  // With these, the file can't be read back either.
  scenarios.run(main.main, autostart: false, () => {
    write_file("meet/board.json", samples.example_file)
    program = launch()
    main_host().edit_disk(disk => disk.failing_calls = [call] + later_failures)
    program.type_text("t")
    wait(save_delay + 50ms)
    if call == 39 { expect not screen(program).contains("NOT SAVED") }  // No call was left out.
    main_host().edit_disk(disk => disk.failing_calls = [])
    finish(program, "{keys}q")
    expect program.exit_code() == 0
    expect team_count(read_file("meet/board.json")) == 3 + keys.count("t") - keys.count("u")
  })
}

test "a save that a signal interrupts isn't taken for a change made elsewhere" with scenarios {
  operation = each(1..=40)
  scenarios.run(main.main, autostart: false, () => {
    write_file("meet/board.json", samples.example_file)
    program = launch()
    (_, signaled) = sim.pause_at_file_operation(
      operation,
      1s,
      () => finish(program, "t"),
      _ => program.signal(:term),
    )

    if operation == 40 { expect signaled is none }  // So no operation was left out.
    expect program.stderr() == "" and not program.terminal_output().contains("athletes")
    expect team_count(read_file("meet/board.json")) == 3
  })
}
