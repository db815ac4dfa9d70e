import random
import ./athlete { Athlete }
import ./board_file
import ./cards
import ./driver {
  Driver, athlete_form, clear_field, down, escape, retyped, save_form, to_athlete_field, up,
}
import ./samples

test "two athletes can't have one name" {
  var coach = Driver.new()
  _ = coach.press("aAnn\r12{save_form}aBev\r13{save_form}")
  expect coach.press("aANN\r14{save_form}").contains("The name ANN is taken.")
  _ = coach.press(escape)
  expect coach.press("\r{clear_field}ann{save_form}").contains("The name ann is taken.")
}

test "another space or an invisible character doesn't make a new name" {
  name = each("alecia  grant", "Alecia\u{a0}Grant", "Alecia\u{200b} Grant", "Alecia Grant\u{ad}")
  (keys, title) = each(
    ("a{name}\r12.31", "New athlete"),
    ("{down.repeat(5)}\r{clear_field}{name}", "Edit Kemesha Brown"),
  )

  var coach = Driver.at_teams(samples.example_meet())
  screen = coach.press("1{keys}{save_form}")
  expect screen.contains(title) and screen.contains("is taken.")
  expect coach.state.board == samples.example_meet()
}

test "a name that differs in another way is another athlete's" {
  // The last two have a Cyrillic A, and an accent.
  name = each("Alecia Grant-Lee", "AleciaGrant", "\u{410}lecia Grant", "Alécia Grant")
  var coach = Driver.at_teams(samples.example_meet())
  _ = coach.press("1a{name}\r12.31{save_form}")
  expect coach.state.board.squad.athletes.size == 11
}

test "the selected athlete is edited or deleted" {
  var coach = Driver.new()
  _ = coach.press(
    "a"
      + athlete_form(
        name: "Bev",
        straight: "13",
        bend: "13.3",
        start: "14",
        hand: "r",
        event_limit: "4",
        other_events: "1",
      )
      + "aAnn\r12{save_form}"
  )
  expect coach.press("{down}\r{to_athlete_field(:straight)}{clear_field}12.9{save_form}")
    .contains("Bev 12.90 13.30 14.00 right 1 of 4")
  screen = coach.press("{up}d")
  expect screen.contains("Bev")
    and not screen.contains("Ann 12.00")
    and screen.contains("Deleted Ann.")
}

test "an event count is whole under a limit of 100" {
  var coach = Driver.at_teams(samples.example_meet(), (72, 15))
  expect coach.press("1\r" + athlete_form(event_limit: retyped("100"), other_events: retyped("9")))
    .contains("Alecia Grant 12.31 12.78 13.95 left 10 of 100")
}

test "only a name is cut short in the squad, for any limit up to 999" (runner: Athlete, seed: u64) {
  var rng = random.new(seed), meet = samples.example_meet()
  event_limit = rng.below([10, 100, 1000][rng.below(3)])
  other_events = rng.below(event_limit + 1)
  name = "A{"a".repeat(rng.below(80))}"
  _ = meet.add_athlete(Athlete { ..runner, name, event_limit, other_events })
  var coach = Driver.at_teams(meet, (72 + rng.below(20), 15 + rng.below(5)))
  times = [some(runner.straight), runner.bend, runner.start].map(time => time?.text() else "-")
  class = runner.class.map(number => "{number}") else "-"
  expect coach.press("1")
    .lines()[3]
    .contains(
      " {times.join(" ")} {runner.hand.name} {other_events} of {event_limit} {runner.sex?.name else "-"} {class}"
    )
}

const select_deandra = "1" + down + down + down

test "an athlete who is renamed keeps her leg and her exchanges" {
  var coach = Driver.at_teams(samples.example_meet())
  screen = coach.press("{select_deandra}\r{clear_field}Abigail Williams{save_form}3")
  for line in ["3 bend Abigail Williams", "baton 4.22 in the zone", "Predicted estimate 52.82"] {
    expect screen.contains(line)
  }

  saved = board_file.encode(coach.state.board)
  expect saved.count(`"giver": "Abigail Williams"`) == 1
  expect saved.count(`"receiver": "Abigail Williams"`) == 1 and not saved.contains("Deandra")
}

test "deleting an athlete opens her leg and erases her exchanges, and one u brings them back" {
  var coach = Driver.at_teams(samples.example_meet())
  expect coach.press("{select_deandra}d3").contains("Predicted 1 leg open")
  expect samples.names(coach.state.board, 0, 0) == "Brianna Campbell Alecia Grant - Chantelle Reid"
  expect board_file.encode(coach.state.board).count("zone_time") == 3
  expect coach.press("u3").contains("Predicted estimate 52.82")
  expect board_file.encode(coach.state.board).count("zone_time") == 5
}

test "a change of hand changes the estimates of her batons, and the order of the drills" {
  to_hand = "1\r{to_athlete_field(:hand)}"
  var coach = Driver.at_teams(samples.example_meet())
  screen = coach.press("{to_hand}RIGHT{save_form}3")
  batons = screen.lines().filter(line => line.contains("│ baton"))
  expect batons[0].contains("estimate +0.50") and batons[1].contains("estimate +0.60")
  expect screen.contains("Predicted estimate 53.02")
  expect cards.all_cards(coach.state.board)[0].contains("""
    Pairs to drill
      [ ] Alecia Grant to Deandra Williams (left hand to right): never practiced
      [ ] Brianna Campbell to Alecia Grant (right hand to left): never practiced
      [ ] Deandra Williams to Chantelle Reid (right hand to left): loses 0.44
    """)
  expect coach.press("{to_hand}e{save_form}3").contains("Predicted estimate 52.82")
}
