// Keys whose meaning depends on how a terminal sends them, or that it handles itself.
import server/scenarios { becomes_true, read_file, wait, write_file }
import ./board_file
import ./driver { escape, save_form, start_of_field }
import ./main
import ./program { finish, launch, press, saved_names, screen }
import ./samples

test "Alt-D in an athlete's form deletes a word, and not the athlete" with scenarios {
  scenarios.run(main.main, autostart: false, () => {
    program = launch()
    press(program, "aKerry Ann\r12.5{save_form}\r", "Edit Kerry Ann")
    program.type_text("{start_of_field}{escape}d{save_form}")
    wait(1s)
    expect saved_names() == ["Ann"]
  })
}

test "no key with Alt closes a form or changes the board behind it" with scenarios {
  (keys, title) = each(
    ("1a", "New athlete"),
    ("1\r", "Edit Ann"),
    ("2\r\r", "Ann to Bev"),
    ("n", "New race"),
    ("e", "Edit race"),
    ("N", "Copy race"),
  )

  scenarios.run(main.main, autostart: false, () => {
    saved = board_file.encode(samples.empty_teams())
    write_file("meet/board.json", saved)
    program = launch()
    press(program, keys, title)
    for byte in u8(0x20)..=0x7f {
      program.type_text("{escape}{Char(byte)}")
      wait(1s)
    }

    expect screen(program).contains(title)
    program.type_text(escape)
    expect becomes_true(2s, () => not screen(program).contains(title))
    expect read_file("meet/board.json") == saved
  })
}

test "a left arrow that arrives in pieces deletes no race" with scenarios {
  scenarios.run(main.main, autostart: false, () => {
    write_file("meet/board.json", samples.example_file)
    program = launch()
    program.type_text(escape)
    wait(80ms)
    press(program, "[D", "Delete Open Girls?")
    program.type_text("t")
    wait(1s)
    expect not screen(program).contains("Delete")
    expect read_file("meet/board.json") == samples.example_file

    press(program, "Dy", "Deleted Open Girls.")
    expect screen(program).contains("Race 1 of 1: Class 2 Girls")
    press(program, "u", "Race 2 of 2: Open Girls")
    finish(program, "q")
    expect board_file.decode(read_file("meet/board.json") else "") == samples.example_meet()
  })
}

test "Ctrl-L leaves the question open, and Ctrl-C ends the program with the race kept"
    with scenarios {
  scenarios.run(main.main, autostart: false, () => {
    write_file("meet/board.json", samples.example_file)
    program = launch()
    program.type_text("D\x0c")
    wait(1s)
    expect screen(program).contains("Delete Class 2 Girls?")
    finish(program, "\x03")
    expect program.exit_code() == 130 and read_file("meet/board.json") == samples.example_file
  })
}
