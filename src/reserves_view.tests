import random
import ./athlete { Athlete }
import ./cards
import ./driver { Driver, down, race_form, right, shift_tab }
import ./race { Spot }
import ./samples

test "a reserve's time is whole and has its label, whatever the name and the window" (seed: u64) {
  var rng = random.new(seed)
  meet = samples.varied_meet(edit rng, 1, 1 + rng.below(14))
  leg = rng.below(4)
  var coach = Driver.at_teams(meet, (72 + rng.below(60), 15 + rng.below(6)))
  lines = coach.press("{down.repeat(2 * leg)}{right}").lines()
  for row, id in meet.squad.roll().first_items(lines.size - 6) {
    runner = meet.squad.athlete(id)
    is_estimate = [runner.start is none, false, runner.bend is none, false][leg]
    time = prediction.run_part(runner, Leg.all[leg].run).time

    // A scrollbar may come right after the time.
    line = lines[2 + row].replace("┃", " ").replace("│", " ")
    words = line.words().list()
    expect words.has(time.text()) and words.has("est") == is_estimate
  }
}

test "those who would run up come last and are marked, on the screen and on the card" {
  var coach = Driver.at_teams(samples.classed_meet(), (72, 15))
  expect coach.reserve_rows() == [
    "Latoya Henry est 14.23",
    "Shanice Gordon est 14.45",
    "Jodi-Ann Clarke up 13.41",
    "Kemesha Brown up 13.88",
    "1 athlete left out for a",
    "blank sex or class",
  ]

  expect cards.all_cards(coach.state.board)[0].ends_with(
    "Reserves\n  Latoya Henry, Shanice Gordon, Jodi-Ann Clarke (up), Kemesha Brown (up)\n"
  )
}

test "someone who would run up keeps her place and her mark while she can't run" {
  var coach = Driver.at_teams(samples.classed_meet())
  _ = coach.press("{right}{down}{down}s")
  expect coach.reserve_rows()[2] == "Jodi-Ann Clarke up sits out"
}

test "an athlete is counted as left out only if nothing but a blank is in the way" {
  (sex, class, is_counted): (athlete.Sex?, athlete.Class?, Bool) = each(
    (some(athlete.Sex.girl), some(2), false),
    (:girl, none, true),
    (none, 2, true),
    (none, 3, true),
    (none, none, true),
    (:boy, none, false),
    (none, 1, false),
    (none, 4, false),
  )

  var meet = samples.classed_meet()
  id = samples.id_of(meet, "Zoe Lee")
  meet.update_athlete(id, Athlete { ..meet.squad.athlete(id), sex, class })
  var coach = Driver.at_teams(meet)
  expect coach.press("").contains("left out") == is_counted

  // Open Girls asks only for a sex.
  expect coach.press("]").contains("1 athlete left out") == (sex is none)
}

test "the count of those left out is shown when there are no reserves, or too many to fit" {
  var meet = samples.example_meet()
  for at in 0..each(0, 30) {
    _ = meet.add_athlete(Athlete { name: "Boy {at}", straight: 12, sex: :boy })
  }

  var coach = Driver.at_teams(meet, (72, 15))
  _ = coach.press("n" + race_form(name: "Boys", sex: "b"))
  expect coach.reserve_rows().join(" ").ends_with("10 athletes left out for a blank sex or class")
}

test "no key in the reserves removes a team or a runner, but Enter on the underlined leg" (
  seed: u64,
) {
  set_time_limit(120s)
  var rng = random.new(seed)
  meet = samples.random_meet(seed, has_classes: rng.below(2) == 0)
  fill = ["", "F"][rng.below(2)]  // A fill may leave no reserves to select.
  way_in = [right, "\t", shift_tab][rng.below(3)]
  var start = Driver.at_teams(meet)
  _ = start.press("{fill}{down.repeat(rng.below(14))}{way_in}{down.repeat(rng.below(3))}")
  expect start.session.focused_name() == "reserves"

  var keys = start.session.active_events().filter(event => event is :key(..))
  keys.retain(event => event != :key(:char('u'), :plain))
  for event in keys {
    var coach = copy start
    coach.session.send_event(event)
    _ = coach.frame()
    for race_at, was in start.state.board.races {
      now = coach.state.board.races[race_at]
      expect now.teams.size >= was.teams.size
      for team in 0..was.teams.size {
        for leg in Leg.all {
          spot = Spot { team, leg }
          is_given = event is :key(:enter, _) and race_at == 0 and spot == start.state.spot()
          expect was.runner(spot) is none or now.runner(spot) == was.runner(spot) or is_given
        }
      }
    }
  }
}
