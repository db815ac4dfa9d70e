import server/scenarios { read_file, wait, write_file }
import ./driver { Driver, escape }
import ./main
import ./program { finish, launch, press, screen }
import ./samples

test "? lists the keys" {
  var coach = Driver.new()
  expect coach.press("?").contains("add, edit or delete a race")
  expect coach.press("").contains("N copy this race, with its teams")
  expect not coach.press(escape).contains("add, edit or delete a race")
}

test "the list of keys takes every key, and q or ? closes it" with scenarios {
  scenarios.run(main.main, autostart: false, () => {
    write_file("meet/board.json", samples.example_file)
    program = launch()
    board_screen = screen(program)
    for closing in ["q", "?"] {
      press(program, "?", "╭ Keys")
      list_screen = screen(program)
      program.type_text("tD")
      wait(1s)
      expect screen(program) == list_screen
      press(program, closing, board_screen)
    }

    finish(program, "q")
    expect program.exit_code() == 0 and read_file("meet/board.json") == samples.example_file
  })
}
