import ./driver { Driver, save_form, to_athlete_field }
import ./samples

test "editing an athlete and changing nothing leaves them as they were" (runner: Athlete) {
  trimmed = Athlete { ..runner, name: unicode.trim(runner.name) }
  expect for_athlete(AthleteId(0), runner).athlete() == trimmed
}

test "whatever is typed is either read or blamed on its own field" (text: Text, choice: u8) {
  var filled = for_athlete(AthleteId(0), Athlete { name: "Ann", straight: 12 })
  field = filled.typed.keys()[choice % filled.typed.size]
  filled.typed[field] = text
  _ = filled.athlete() catch problem {
    expect problem.field == field
    return
  }
}

test "typing after a refusal goes in at the cursor" {
  var coach = Driver.at_teams(samples.example_meet())
  expect coach.press("1\r{to_athlete_field(:event_limit)}0{save_form}")
    .contains("With relays, that makes 1 event. Free a leg first.")
  expect coach.press("3").contains("Event limit 03 ")
  expect coach.press(save_form).contains("Alecia Grant 12.31 12.78 13.95 left 1 of 3 ")
}
