import ./board { Refused }
import ./driver { Driver, clear_field, escape, save_form }
import ./race { Spot }
import ./samples

test "a race takes its class and the next younger, and its blank takes anyone" {
  (class, taken): (Class?, Str) =
    each((some(1), "12"), (2, "23"), (3, "34"), (4, "4"), (none, "1234-"))
  (own, letter): (Class?, Str) = each((some(1), "1"), (2, "2"), (3, "3"), (4, "4"), (none, "-"))
  runner = Athlete { name: "Ann", straight: 12, class: own }
  expect Category { class }.takes(runner) == taken.contains(letter)
}

test "someone of another sex or class, or of none, is no reserve and can't be placed" {
  (name, obstacle): (Str, board.Obstacle) = each(
    ("Andre Scott", board.Obstacle.wrong_sex),
    ("Zoe Lee", :wrong_sex),
    ("Monique Palmer", :wrong_class),
    ("Tiana McKenzie", :wrong_class),
  )

  var meet = samples.classed_meet()
  id = samples.id_of(meet, name)
  expect not meet.reserves(0).has(id) and not meet.available(0).has(id)
  meet.place(0, Spot { team: 1, leg: :first }, id) catch refused {
    expect refused == Refused { name, obstacle }
    return
  }

  panic("{name} was placed")
}

test "an old meet works as before, and its runners have no class to give their race" {
  var coach = Driver.at_teams(samples.example_meet())
  expect coach.reserve_rows().size == 6 and not coach.reserve_rows().any(row => row.contains(" up"))
  expect coach.press("").contains("Race 1 of 2: Class 2 Girls ─")
  expect coach.times_after("F") == ["B 53.77 est"]

  before = copy coach.state.board
  expect coach.press("e Final\r\r2\r").contains("Alecia Grant has a leg in Class 2 Girls, and")
  expect coach.state.board == before and coach.session.focused_name() == "class"
}

// Opens Alecia's form in the squad, and goes to her class.
const edit_alecia = "1\r\r\r\r\r\r\r\r\r"

test "an athlete can't be changed so as to be ineligible for a leg, and none of it is saved" {
  (sex, class, field) = each(
    ("g", "1", "class"),
    ("g", "4", "class"),
    ("g", "", "class"),
    ("b", "2", "sex"),
    ("", "2", "sex"),
  )
  var coach = Driver.at_teams(samples.classed_meet(), (72, 15))
  screen =
    coach.press("1\r\r{clear_field}12.00\r\r\r\r\r\r{clear_field}{sex}\r{clear_field}{class}\r")
  expect screen.contains("Alecia Grant has a leg in Class 2 Girls, and")
  expect screen.contains("Edit Alecia Grant") and coach.session.focused_name() == field
  expect coach.press(escape).contains("Alecia Grant 12.31")
  expect coach.state.board == samples.classed_meet()
}

test "a change that makes a runner run up is accepted, and can be undone" {
  var coach = Driver.at_teams(samples.classed_meet())
  expect coach.press("{edit_alecia}{clear_field}3{save_form}").contains("1 of 2 girl 3")
  expect coach.press("3").contains("Predicted estimate 52.82")
  _ = coach.press("u")
  expect coach.state.board == samples.classed_meet()
}

test "a race can't be changed so as to leave a runner ineligible" {
  (keys, field) = each(("{clear_field}b", "sex"), ("\r{clear_field}3", "class"))
  var coach = Driver.at_teams(samples.classed_meet(), (72, 15))
  expect coach.press("e Final\r{keys}{save_form}")
    .contains("Alecia Grant has a leg in Class 2 Girls, and")
  expect coach.state.board == samples.classed_meet() and coach.session.focused_name() == field
}
