test "editing an athlete and changing nothing leaves them as they were" (runner: Athlete) {
  trimmed = Athlete { ..runner, name: unicode.trim(runner.name) }
  expect for_athlete(AthleteId(0), runner).athlete() == trimmed
}

test "whatever is typed is either read or blamed on its own field" (text: Text, choice: u8) {
  var filled = for_athlete(AthleteId(0), Athlete { name: "Ann", straight: 12 })
  field = filled.typed.keys()[choice % filled.typed.size]
  filled.typed[field] = text
  _ = filled.athlete() catch problem {
    expect problem.field == field
    return
  }
}
