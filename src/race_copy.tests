// Copying a race with N.
import random
import ./app { Cursor }
import ./athlete { Athlete }
import ./board { Board }
import ./category { Category }
import ./driver {
  Driver, clear_field, down, escape, page_down, race_form, retyped, right, save_form,
}
import ./lineup { Lineup }
import ./plain_rules
import ./race { Race }
import ./samples

const copy_as_final = "N{clear_field}Class 2 Final{save_form}"

test "N copies a race with its teams and who sits out, straight after the original" {
  start = samples.heat_meet()
  var coach = Driver.at_teams(start)
  expect coach.press("N").contains("╭ Copy race") and coach.press("").contains("Name Class 2 Girls")
  screen = coach.press(race_form(name: retyped("Class 2 Final")))
  for text in ["Race 2 of 3: Class 2 Final", "Predicted 51.93", "Latoya Henry sits out"] {
    expect screen.contains(text)
  }

  meet = coach.state.board
  expect meet.races[1].teams == start.races[0].teams and meet.squad == start.squad
  expect meet.races[0] == start.races[0] and meet.races[2] == start.races[1]
  expect coach.press("]").contains("Race 3 of 3: Open Girls")
  expect coach.press("]nLast{save_form}").contains("Race 4 of 4: Last")
}

test "a move, a fill or sitting out in a race or its copy leaves the other alone" {
  (turn, changed, other) = each(("", 1, 0), ("[", 0, 1))
  var coach = Driver.at_teams(samples.heat_meet())
  _ = coach.press("{copy_as_final}{turn}")
  before = copy coach.state.board
  expect coach.times_after("\r{down}\r") == ["A 51.93", "A 53.62 est"]
  expect coach.times_after("{page_down}f") == ["B 54.05 est"]
  expect samples.names(coach.state.board, changed, 1)
    == "Kemesha Brown Monique Palmer Shanice Gordon Chantelle Reid"
  expect not coach.press("{right}s").contains("sits out")

  expect coach.state.board.races[other] == before.races[other]
  screen = coach.press(if other == 0 { "[" } else { "]" })
  for text in ["Predicted 51.93", "Predicted 2 legs open", "Latoya Henry sits out"] {
    expect screen.contains(text)
  }
}

test "a copy lets go of a runner who was picked up, and one u undoes it" {
  start = samples.heat_meet()
  var coach = Driver.at_teams(start)
  expect coach.press("{down}{down}\r").contains("put down")
  expect coach.press("N{save_form}").contains("Race 2 of 3: Class 2 Girls")
  expect coach.state.board.races == [start.races[0], start.races[0], start.races[1]]
  expect coach.state.held is none
  expect coach.press("u").contains("Race 1 of 2: Class 2 Girls") and coach.state.board == start
  expect coach.press("u").contains("There's nothing to undo.")
}

test "the cursor goes to the copy's first leg, wherever it was" {
  var coach = Driver.at_teams(samples.heat_meet())
  _ = coach.press("{each("", down, page_down)}{each("", right)}N{each(save_form, race_form())}")
  expect coach.session.focused_name() == "teams" and coach.state.cursor == Cursor { race_at: 1 }
  _ = coach.press("r")
  expect samples.names(coach.state.board, 1, 0)
    == "- Alecia Grant Brianna Campbell Deandra Williams"
}

test "a copy's form is checked as a new race's is, and Esc leaves all as it was" {
  var coach = Driver.at_teams(samples.heat_meet())
  before = coach.press(each("", "\r{down}", "{page_down}{right}"))
  expect coach.press("N{clear_field}{save_form}").contains("Type a name")
  screen = coach.press(race_form(name: "Final", class: "5"))
  expect screen.contains("Copy race") and screen.contains("Type a class from 1 to 4")
  expect coach.press(escape) == before
  expect coach.state.board == samples.heat_meet() and coach.state.history.is_empty()
}

// All are girls of Class 2, apart from Jodi-Ann, who runs up from Class 3.
fn classed_heat() -> Board {
  var meet = samples.heat_meet()
  for id in meet.squad.roll() {
    runner = meet.squad.athlete(id)
    class: athlete.Class = if runner.name == "Jodi-Ann Clarke" { 3 } else { 2 }
    meet.update_athlete(id, Athlete { ..runner, sex: :girl, class })
  }

  meet.update_race(0, "Class 2 Girls", Category { sex: :girl, class: 2 })
  meet
}

test "a copy marks who is running up by its own class" {
  start = classed_heat()
  var coach = Driver.at_teams(start)
  filled_in = coach.press("N")
  expect filled_in.contains("Sex g ") and filled_in.contains("Class 2 │")
  mark = "Jodi-Ann Clar… up timed 13.41"
  kept = coach.press(save_form)
  expect kept.contains("2 of 3: Class 2 Girls (girls, Class 2)") and kept.contains(mark)

  erased = coach.press("uN" + race_form(class: clear_field))
  expect erased.contains("2 of 3: Class 2 Girls (girls) ") and not erased.contains(" up timed")
  expect coach.state.race().teams == start.races[0].teams
  original = coach.press("[")
  expect original.contains("1 of 3: Class 2 Girls (girls, Class 2)") and original.contains(mark)
}

test "an empty race is copied, and with no race N does nothing" {
  var coach = Driver.at_teams(samples.heat_meet())
  expect coach.press("]N{save_form}").contains("Race 3 of 3: Open Girls")
  expect coach.state.race().teams == [Lineup {}]
  before = coach.press("DyDyDy3")
  expect before.contains("There's no race yet") and coach.press("N") == before
}

test "a copy that would put a runner over her limit is refused, until she has no leg in it" {
  var coach = Driver.at_teams(samples.example_meet(), (72, 15))
  screen = coach.press(copy_as_final)
  expect screen.contains("Copy race") and screen.contains("Name Class 2 Final")
  expect screen.contains("Chantelle Reid has no events left. Free a leg or raise the limit")
  expect coach.state.board == samples.example_meet() and coach.state.history.is_empty()
  _ = coach.press(escape)
  expect coach.press("{down.repeat(6)}r{copy_as_final}").contains("2 of 3: Class 2 Final")

  // The heat and the final have used up the others' two events.
  expect coach.press("N{save_form}").contains("Alecia Grant has no events left.")
}

test "a copy is refused if a runner wouldn't be eligible, or would have legs in two classes" {
  (sex, class, field, reason) = each(
    ("b", "2", "sex", "Alecia Grant isn't of the sex that the race takes."),
    ("g", "3", "class", "Alecia Grant isn't of a class that the race takes."),
    ("g", "1", "class", "Alecia Grant already has a leg in Class 2."),
  )

  var coach = Driver.at_teams(classed_heat(), (72, 15))
  expect coach.press("N" + race_form(sex: retyped(sex), class: retyped(class))).contains(reason)
  expect coach.session.focused_name() == field and coach.state.board == classed_heat()
}

test "a copy is refused just when one of its runners couldn't be placed in it by hand" (seed: u64) {
  var rng = random.new(seed), meet = samples.random_meet(seed, has_classes: each(false, true))
  for _ in 0..8 {
    race_at = rng.below(meet.races.size)
    before = copy meet
    original = before.races[race_at]
    category = [original.category, Category {}, samples.random_category(edit rng)][rng.below(3)]
    empty = Race.new("Copy", category)
    is_allowed = meet.squad.roll().all(
      id => not plain_rules.has_leg(original, id) or plain_rules.may_be_placed(before, empty, id)
    )
    meet.copy_race(race_at, "Copy", category) catch _ {
      expect not is_allowed and meet == before
      continue
    }

    expect is_allowed and meet.races[race_at + 1].teams == original.teams
  }
}
