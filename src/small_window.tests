// A window that's too small for the board, and what comes back when it grows.
import random
import extra/term_ui as ui
import ./driver {
  Driver, backspace, down, escape, keystrokes, left, right, save_form, start_of_field,
}
import ./samples

test "a window that's too small says so" {
  var coach = Driver.at_teams(samples.one_team(), each((71, 24), (80, 14)))
  expect coach.press("Dy").contains("at least 72 by 15") and coach.state.board.races.size == 1
  _ = coach.press("q")
  expect coach.session.has_quit()
}

test "a form comes back from a small window with the cursor where it was" {
  var coach = Driver.at_teams(samples.example_meet())
  _ = coach.press("1aZoe Lee\r12.")
  coach.session.resize((60, 20))
  _ = coach.press(each("", "q"))
  expect not coach.session.has_quit()
  coach.session.resize((80, 24))
  expect coach.press("50{save_form}").contains("Zoe Lee 12.50")
}

test "q doesn't quit while a form is open, and isn't offered" {
  var coach = Driver.at_teams(samples.example_meet())
  _ = coach.press("1aMoni")
  coach.session.resize(each((60, 20), (80, 24)))
  screen = coach.press("q")
  expect not coach.session.has_quit()
  expect not screen.contains("quit")
}

const typing: List<Text> = [
  "Monique Palmer",
  "12.",
  "5",
  "q",
  "\t",
  down,
  left,
  left,
  start_of_field,
  backspace,
  "\x1b[200~pasted\x1b[201~",
]

test "a spell in a small window changes nothing, whatever is open or pressed" (seed: u64) {
  set_time_limit(120s)
  var rng = random.new(seed)
  keys = each(
    "1a",
    "1{down}\r",
    "2\r{down}\r",
    "{down}\r",
    "{right}n",
    "{right}N",
    "e",
    "r",
    right,
    "\r{down}",
    "?",
    "D",
  )
  var coach = Driver.at_teams(samples.example_meet())
  var steady = Driver.at_teams(samples.example_meet())
  _ = coach.press(keys)
  has_form = coach.form() is not none
  typed =
    List.filled_by(if has_form { rng.below(8) } else { 0 }, _ => typing[rng.below(typing.size)])
  _ = coach.press(typed.join(""))
  _ = steady.press(keys + typed.join(""))

  for size in [(rng.below(72), rng.below(30)), (rng.below(100), rng.below(15))] {
    coach.session.resize(size)
    for choices in [typing[..], keystrokes[..], [save_form]] {
      key = choices[rng.below(choices.size)]
      if has_form or not key.contains("q") { _ = coach.press(key) }
    }
  }

  coach.session.resize((80, 24))
  for key in ["", "7", "\r", escape, down, "\r"] {
    expect coach.press(key) == steady.press(key) and not coach.session.has_quit()
    expect coach.frame().cursor == steady.frame().cursor
    expect ui.highlighted_text(coach.frame()) == ui.highlighted_text(steady.frame())
  }
}

test "Ctrl-C still ends the program in a small window with a form open" {
  var coach = Driver.at_teams(samples.example_meet())
  _ = coach.press("1a")
  coach.session.resize((60, 20))
  _ = coach.press("\x03")
  expect coach.session.has_quit()
}
