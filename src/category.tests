import random
import ./board { Board }
import ./cards
import ./driver {
  Driver, athlete_form, clear_field, escape, left, page_down, race_form, retyped, right, save_form,
  to_athlete_field,
}
import ./lineup { Leg }
import ./obstacle { Obstacle, Refused }
import ./plain_rules { entries, may_run_all }
import ./race { Spot }
import ./samples

test "a race takes its class and the next younger, and its blank takes anyone" {
  (class, taken): (Class?, Str) =
    each((some(1), "12"), (2, "23"), (3, "34"), (4, "4"), (none, "1234-"))
  (own, letter): (Class?, Str) = each((some(1), "1"), (2, "2"), (3, "3"), (4, "4"), (none, "-"))
  runner = Athlete { name: "Ann", straight: 12, class: own }
  expect Category { class }.takes(runner) == taken.contains(letter)
}

test "someone of another sex or class, or of none, is no reserve and can't be placed" {
  (name, obstacle): (Str, Obstacle) = each(
    ("Andre Scott", Obstacle.wrong_sex),
    ("Zoe Lee", :wrong_sex),
    ("Monique Palmer", :wrong_class),
    ("Tiana McKenzie", :wrong_class),
  )

  var meet = samples.classed_meet()
  id = samples.id_of(meet, name)
  expect not meet.reserves(0).has(id) and not meet.available(0).has(id)
  meet.place(0, Spot { team: 1, leg: :first }, id) catch refused {
    expect refused == Refused { name, race_name: "Class 2 Girls", obstacle }
    return
  }

  panic("{name} was placed")
}

test "an old meet works as before, and its runners have no class to give their race" {
  var coach = Driver.at_teams(samples.example_meet())
  expect coach.reserve_rows().size == 6 and not coach.reserve_rows().any(row => row.contains(" up"))
  expect coach.press("").contains("Race 1 of 2: Class 2 Girls ─")
  expect coach.times_after("F") == ["B 53.77 est"]

  before = copy coach.state.board
  expect coach.press("e" + race_form(name: " Final", class: "2"))
    .contains("Alecia Grant has a leg in Class 2 Girls, and")
  expect coach.state.board == before and coach.session.focused_name() == "class"
}

// Opens Alecia's form in the squad, and goes to her class.
const edit_alecia = "1\r{to_athlete_field(:class)}"

test "an athlete can't be changed so as to be ineligible for a leg, and none of it is saved" {
  (sex, class, field) = each(
    ("g", "1", "class"),
    ("g", "4", "class"),
    ("g", "", "class"),
    ("b", "2", "sex"),
    ("", "2", "sex"),
  )
  var coach = Driver.at_teams(samples.classed_meet(), (72, 15))
  screen = coach.press(
    "1\r" + athlete_form(straight: retyped("12.00"), sex: retyped(sex), class: retyped(class))
  )
  expect screen.contains("Alecia Grant has a leg in Class 2 Girls, and")
  expect screen.contains("Edit Alecia Grant") and coach.session.focused_name() == field
  expect coach.press(escape).contains("Alecia Grant 12.31")
  expect coach.state.board == samples.classed_meet()
}

test "the smallest window has room for a refusal with two long names" {
  (name, race_name) = ("Alecia {"Shelly-Ann ".repeat(6)}Grant", "{"Championship ".repeat(5)}Final")
  var meet = samples.classed_meet()
  id = samples.id_of(meet, "Alecia Grant")
  meet.update_athlete(id, Athlete { ..meet.squad.athlete(id), name })
  meet.update_race(0, race_name, meet.races[0].category)
  var coach = Driver.at_teams(meet, (72, 15))
  screen = coach.press("{edit_alecia}{clear_field}4\r").replace("│", " ").replace("┃", " ")
  expect screen.words().list().join(" ").contains("{name} has a leg in {race_name}, and")
}

test "a change that makes a runner run up is accepted, and can be undone" {
  var coach = Driver.at_teams(samples.classed_meet())
  expect coach.press("{edit_alecia}{clear_field}3{save_form}").contains("1 of 2 girl 3")
  screen = coach.press("3")
  expect screen.contains("Alecia Grant up timed 12.31")
    and screen.contains("Predicted estimate 52.82")
  expect coach.press("u3").contains("Alecia Grant timed 12.31")
  expect coach.state.board == samples.classed_meet()
}

test "a race can't be changed so as to leave a runner ineligible" {
  (keys, field) = each(("{clear_field}b", "sex"), ("\r{clear_field}3", "class"))
  var coach = Driver.at_teams(samples.classed_meet(), (72, 15))
  expect coach.press("e Final\r{keys}{save_form}")
    .contains("Alecia Grant has a leg in Class 2 Girls, and")
  expect coach.state.board == samples.classed_meet() and coach.session.focused_name() == field
}

const jodi_ann = "Jodi-Ann Clarke"

// Jodi-Ann is of Class 3, and leads off Team B of Class 2 Girls.
fn with_jodi_ann_up() -> Board {
  var meet = samples.classed_meet()
  samples.place(edit meet, 0, 1, :first, jodi_ann)
  meet
}

test "a leg in one class bars a child from another, until she has none left there" {
  var coach = Driver.at_teams(with_jodi_ann_up(), (72, 15))
  _ = coach.press("[{right}")
  expect coach.reserve_rows()[0] == "Jodi-Ann Clarke barred"
  for keys in ["", "\r"] {
    expect coach.press(keys).contains("A leg in Class 2 bars Jodi-Ann Clarke from this race.")
  }

  expect coach.state.board == with_jodi_ann_up()

  // A race with no class is outside the rule.
  expect coach.press("{left}[f").contains("Filled: Team A 51.93\n")
  expect samples.names(coach.state.board, 1, 0)
    == "Jodi-Ann Clarke Alecia Grant Brianna Campbell Deandra Williams"
  expect not coach.press("").contains(" up timed")

  _ = coach.press("[{page_down}r[{right}\r")
  expect samples.names(coach.state.board, 2, 0) == "Jodi-Ann Clarke - - -"
}

test "a second leg in the same class is allowed, and keeps the bar when the first goes" {
  var meet = with_jodi_ann_up()
  meet.add_race("Final", Category { class: 2 })
  samples.place(edit meet, 3, 0, :first, jodi_ann)
  meet.remove_race(0)
  expect meet.obstacle(1, samples.id_of(meet, jodi_ann)) == :other_class(2)
}

test "sitting out and then the limit come before another class as reasons" {
  var meet = with_jodi_ann_up()
  id = samples.id_of(meet, jodi_ann)
  samples.place(edit meet, 1, 0, :first, jodi_ann)
  expect meet.obstacle(2, id) == :at_limit
  meet.set_sitting_out(2, id, true)
  expect meet.obstacle(2, id) == :sitting_out
}

test "a long name doesn't hide the class that bars her" {
  var meet = with_jodi_ann_up()
  id = samples.id_of(meet, jodi_ann)
  meet.update_athlete(id, Athlete { ..meet.squad.athlete(id), name: "Jodi-Ann ".repeat(20) })
  var coach = Driver.at_teams(meet, (72, 15))
  expect coach.press("[{right}\r").contains("A leg in Class 2 bars Jodi-Ann")
}

test "someone who is barred isn't on the card" {
  var meet = with_jodi_ann_up()
  samples.place(edit meet, 2, 0, :first, "Kemesha Brown")
  card = cards.all_cards(meet)[2]
  expect card.starts_with("Class 3 Girls")
    and card.contains("Tiana")
    and not card.contains("Jodi-Ann")
}

test "a race can't be given a class that would put a runner in two" {
  var meet = samples.classed_meet()
  samples.place(edit meet, 1, 0, :first, "Alecia Grant")
  var coach = Driver.at_teams(meet)
  expect coach.press("]e" + race_form(class: "1"))
    .contains("Alecia Grant has a leg in Open Girls, and would have legs in two classes.")
  expect coach.state.board == meet
  expect coach.press("{clear_field}2\r").contains("Open Girls (girls, Class 2)")
}

test "a race's own legs don't bar it from another class" {
  var coach = Driver.at_teams(samples.classed_meet())
  expect coach.press("e" + race_form(class: retyped("1")))
    .contains("Class 2 Girls (girls, Class 1)")
}

test "a placing or a change is refused just when it would break a rule" (seed: u64) {
  var rng = random.new(seed), meet = samples.random_meet(seed, has_classes: true)
  meet.add_race("Open")
  ids = meet.squad.roll()
  for _ in 0..60 {
    (id, race_at) = (ids[rng.below(ids.size)], rng.below(3))
    category = samples.random_category(edit rng)
    before = copy meet
    var is_allowed = true, is_accepted = true
    match rng.below(4) {
      0 => {
        changed = Athlete { ..meet.squad.athlete(id), sex: category.sex, class: category.class }
        is_allowed = may_run_all(changed, entries(meet.races, id))
        meet.update_athlete(id, changed) catch _ { is_accepted = false }
      }
      1 => {
        var races = copy meet.races
        races[race_at].category = category
        is_allowed =
          meet.squad.athletes.all((each, runner) => may_run_all(runner, entries(races, each)))
        meet.update_race(race_at, "Changed", category) catch _ { is_accepted = false }
      }
      else => {
        is_allowed = plain_rules.may_be_placed(meet, meet.races[race_at], id)
        spot = Spot { team: 0, leg: Leg.all[rng.below(4)] }
        meet.place(race_at, spot, id) catch _ { is_accepted = false }
      }
    }

    expect is_accepted == is_allowed and (is_accepted or meet == before)
  }
}

test "a copy is refused just when one of its runners couldn't be placed in it by hand" (seed: u64) {
  var rng = random.new(seed), meet = samples.random_meet(seed, has_classes: each(false, true))
  for _ in 0..8 {
    race_at = rng.below(meet.races.size)
    before = copy meet
    original = before.races[race_at]
    category = [original.category, Category {}, samples.random_category(edit rng)][rng.below(3)]
    empty = race.Race.new("Copy", category)
    is_allowed = meet.squad.roll().all(
      id => not plain_rules.has_leg(original, id) or plain_rules.may_be_placed(before, empty, id)
    )
    meet.copy_race(race_at, "Copy", category) catch _ {
      expect not is_allowed and meet == before
      continue
    }

    expect is_allowed and meet.races[race_at + 1].teams == original.teams
  }
}
