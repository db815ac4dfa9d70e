import ./driver { Driver, athlete_form, clear_field, down, race_form, retyped, right }
import ./samples

test "u undoes any one change" {
  meet = samples.one_team()
  var coach = Driver.at_teams(meet)
  _ = coach.press(
    each(
      "r",
      "\r{down}\r",
      "{right}\r",
      "{right}s",
      "t",
      "Dy",
      "n" + race_form(name: "Open"),
      "n" + race_form(name: "Boys", sex: "b", class: "1"),
      "1d",
      "1\r" + athlete_form(sex: "g"),
      "1\r" + athlete_form(class: "2"),
      "2\r\r{clear_field}4\r",
    )
  )
  expect coach.state.board != meet
  expect coach.press("u").contains("Undone.") and coach.state.board == meet
  expect coach.press("u").contains("There's nothing to undo.")
}

test "filling a whole race is one change, and a refusal is none" {
  var coach = Driver.at_teams(samples.empty_teams())
  _ = coach.press("tFFu")
  expect coach.state.race().teams == [Lineup {}, Lineup {}]
}

test "undo goes back to the screen and the race of the change" {
  var coach = Driver.at_teams(samples.one_team())
  expect coach.press("n" + race_form(name: "Open") + "f]1u").contains("Race 2 of 2: Open")
}

test "a limit that's too low for an athlete's relays is refused" {
  var coach = Driver.at_teams(samples.one_team())
  expect coach.press("1\r" + athlete_form(event_limit: retyped("0")))
    .contains("that makes 1 event.")
}
