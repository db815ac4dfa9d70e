import random
import ./driver { Driver, left, page_down, right }
import ./lineup { Leg }
import ./plain_rules { entries, may_run_all }
import ./race { Spot }
import ./samples { jodi_ann, with_jodi_ann_up }

test "someone of another sex or class, or of none, is no reserve and can't be placed" {
  (name, obstacle): (Str, Obstacle) = each(
    ("Andre Scott", Obstacle.wrong_sex),
    ("Zoe Lee", :wrong_sex),
    ("Monique Palmer", :wrong_class),
    ("Tiana McKenzie", :wrong_class),
  )

  var meet = samples.classed_meet()
  id = samples.id_of(meet, name)
  expect not meet.reserves(0).has(id) and not meet.available(0).has(id)
  meet.place(0, Spot { team: 1, leg: :first }, id) catch refused {
    expect refused == Refused { name, race_name: "Class 2 Girls", obstacle }
    return
  }

  panic("{name} was placed")
}

test "a leg in one class bars a child from another, until she has none left there" {
  var coach = Driver.at_teams(with_jodi_ann_up(), (72, 15))
  _ = coach.press("[{right}")
  expect coach.reserve_rows()[0] == "Jodi-Ann Clarke barred"
  for keys in ["", "\r"] {
    expect coach.press(keys).contains("A leg in Class 2 bars Jodi-Ann Clarke from this race.")
  }

  expect coach.state.board == with_jodi_ann_up()

  // A race with no class is outside the rule.
  expect coach.press("{left}[f").contains("Filled: Team A 51.93\n")
  expect samples.names(coach.state.board, 1, 0)
    == "Jodi-Ann Clarke Alecia Grant Brianna Campbell Deandra Williams"
  expect not coach.press("").contains(" up timed")

  _ = coach.press("[{page_down}r[{right}\r")
  expect samples.names(coach.state.board, 2, 0) == "Jodi-Ann Clarke - - -"
}

test "a second leg in the same class is allowed, and keeps the bar when the first goes" {
  var meet = with_jodi_ann_up()
  meet.add_race("Final", Category { class: 2 })
  samples.place(edit meet, 3, 0, :first, jodi_ann)
  meet.remove_race(0)
  expect meet.obstacle(1, samples.id_of(meet, jodi_ann)) == :other_class(2)
}

test "sitting out and then the limit come before another class as reasons" {
  var meet = with_jodi_ann_up()
  id = samples.id_of(meet, jodi_ann)
  samples.place(edit meet, 1, 0, :first, jodi_ann)
  expect meet.obstacle(2, id) == :at_limit
  meet.set_sitting_out(2, id, true)
  expect meet.obstacle(2, id) == :sitting_out
}

test "a placing or a change is refused just when it would break a rule" (seed: u64) {
  var rng = random.new(seed), meet = samples.random_meet(seed, has_classes: true)
  meet.add_race("Open")
  ids = meet.squad.roll()
  for _ in 0..60 {
    (id, race_at) = (ids[rng.below(ids.size)], rng.below(3))
    category = samples.random_category(edit rng)
    before = copy meet
    var is_allowed = true, is_accepted = true
    match rng.below(4) {
      0 => {
        changed = Athlete { ..meet.squad.athlete(id), sex: category.sex, class: category.class }
        is_allowed = may_run_all(changed, entries(meet.races, id))
        meet.update_athlete(id, changed) catch _ { is_accepted = false }
      }
      1 => {
        var races = copy meet.races
        races[race_at].category = category
        is_allowed =
          meet.squad.athletes.all((each, runner) => may_run_all(runner, entries(races, each)))
        meet.update_race(race_at, "Changed", category) catch _ { is_accepted = false }
      }
      else => {
        is_allowed = plain_rules.may_be_placed(meet, meet.races[race_at], id)
        spot = Spot { team: 0, leg: Leg.all[rng.below(4)] }
        meet.place(race_at, spot, id) catch _ { is_accepted = false }
      }
    }

    expect is_accepted == is_allowed and (is_accepted or meet == before)
  }
}
