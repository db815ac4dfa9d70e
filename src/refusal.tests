// What the coach reads when someone can't have a leg, and that nothing changes then.
import ./athlete { Athlete }
import ./driver {
  Driver, athlete_form, clear_field, escape, race_form, retyped, right, save_form, to_athlete_field,
}
import ./samples { jodi_ann, with_jodi_ann_up }

test "an old meet works as before, and its runners have no class to give their race" {
  var coach = Driver.at_teams(samples.example_meet())
  expect coach.reserve_rows().size == 6 and not coach.reserve_rows().any(row => row.contains(" up"))
  expect coach.press("").contains("Race 1 of 2: Class 2 Girls ─")
  expect coach.times_after("F") == ["B 53.77 est"]

  before = copy coach.state.board
  expect coach.press("e" + race_form(name: " Final", class: "2"))
    .contains("Alecia Grant has a leg in Class 2 Girls, and")
  expect coach.state.board == before and coach.session.focused_name() == "class"
}

// Opens Alecia's form in the squad, and goes to her class.
const edit_alecia = "1\r{to_athlete_field(:class)}"

test "an athlete can't be changed so as to be ineligible for a leg, and none of it is saved" {
  (sex, class, field) = each(
    ("g", "1", "class"),
    ("g", "4", "class"),
    ("g", "", "class"),
    ("b", "2", "sex"),
    ("", "2", "sex"),
  )
  var coach = Driver.at_teams(samples.classed_meet(), (72, 15))
  screen = coach.press(
    "1\r" + athlete_form(straight: retyped("12.00"), sex: retyped(sex), class: retyped(class))
  )
  expect screen.contains("Alecia Grant has a leg in Class 2 Girls, and")
  expect screen.contains("Edit Alecia Grant") and coach.session.focused_name() == field
  expect coach.press(escape).contains("Alecia Grant 12.31")
  expect coach.state.board == samples.classed_meet()
}

test "the smallest window has room for a refusal with two long names" {
  (name, race_name) = ("Alecia {"Shelly-Ann ".repeat(6)}Grant", "{"Championship ".repeat(5)}Final")
  var meet = samples.classed_meet()
  id = samples.id_of(meet, "Alecia Grant")
  meet.update_athlete(id, Athlete { ..meet.squad.athlete(id), name })
  meet.update_race(0, race_name, meet.races[0].category)
  var coach = Driver.at_teams(meet, (72, 15))
  screen = coach.press("{edit_alecia}{clear_field}4\r").replace("│", " ").replace("┃", " ")
  expect screen.words().list().join(" ").contains("{name} has a leg in {race_name}, and")
}

test "a change that makes a runner run up is accepted, and can be undone" {
  var coach = Driver.at_teams(samples.classed_meet())
  expect coach.press("{edit_alecia}{clear_field}3{save_form}").contains("1 of 2 girl 3")
  screen = coach.press("3")
  expect screen.contains("Alecia Grant up timed 12.31")
    and screen.contains("Predicted estimate 52.82")
  expect coach.press("u3").contains("Alecia Grant timed 12.31")
  expect coach.state.board == samples.classed_meet()
}

test "a race can't be changed so as to leave a runner ineligible" {
  (keys, field) = each(("{clear_field}b", "sex"), ("\r{clear_field}3", "class"))
  var coach = Driver.at_teams(samples.classed_meet(), (72, 15))
  expect coach.press("e Final\r{keys}{save_form}")
    .contains("Alecia Grant has a leg in Class 2 Girls, and")
  expect coach.state.board == samples.classed_meet() and coach.session.focused_name() == field
}

test "a race can't be given a class that would put a runner in two" {
  var meet = samples.classed_meet()
  samples.place(edit meet, 1, 0, :first, "Alecia Grant")
  var coach = Driver.at_teams(meet)
  expect coach.press("]e" + race_form(class: "1"))
    .contains("Alecia Grant has a leg in Open Girls, and would have legs in two classes.")
  expect coach.state.board == meet
  expect coach.press("{clear_field}2\r").contains("Open Girls (girls, Class 2)")
}

test "a race's own legs don't bar it from another class" {
  var coach = Driver.at_teams(samples.classed_meet())
  expect coach.press("e" + race_form(class: retyped("1")))
    .contains("Class 2 Girls (girls, Class 1)")
}

test "a long name doesn't hide the class that bars her" {
  var meet = with_jodi_ann_up()
  id = samples.id_of(meet, jodi_ann)
  meet.update_athlete(id, Athlete { ..meet.squad.athlete(id), name: "Jodi-Ann ".repeat(20) })
  var coach = Driver.at_teams(meet, (72, 15))
  expect coach.press("[{right}\r").contains("A leg in Class 2 bars Jodi-Ann")
}
