import random
import ./board_file
import ./cards
import ./category { Category }
import ./driver { Driver, clear_field, down, left, page_down, race_form, retyped, right }
import ./samples

test "a team is shown part by part, with its estimates labeled" {
  var coach = Driver.at_teams(samples.one_team())
  screen = coach.press("")
  for line in [
    "1 start Ann timed 13.10",
    "baton 3.80 in the zone timed +0.14",
    "2 straight Bev timed 12.55",
    "baton never practiced estimate +0.60",
    "3 bend Cas timed 13.11",
    "baton never practiced estimate +0.50",
    "4 straight Dee timed 11.90",
    "Predicted estimate 51.90",
  ] {
    expect screen.contains(line)
  }
}

test "someone is run up by hand after a preview, and her leg is marked on the screen and the card" {
  var coach = Driver.at_teams(samples.classed_meet(), (72, 15))
  expect coach.press("{page_down}{right}{down}{down}").contains("Leg 1 Jodi-Ann Clarke")
  screen = coach.press("\r{down}{down}{right}\rf")
  for line in [
    "1 start Jodi-Ann… up timed 13.41",
    "2 straight Kemesha … up timed 12.90",
    "3 bend Shanice Gor… estimate 13.55",
    "4 straight Latoya Henry timed 13.05",
    "Predicted estimate 54.21",
  ] {
    expect screen.contains(line)
  }

  expect cards.all_cards(coach.state.board)[1].starts_with("""
    Class 2 Girls: Team B (girls, Class 2)
    ======================================
    1 start     Jodi-Ann Clarke (up)  right hand     timed  13.41
      baton     never practiced                   estimate  +0.40
    2 straight  Kemesha Brown (up)    left hand      timed  12.90
      baton     never practiced                   estimate  +0.40
    3 bend      Shanice Gordon        right hand  estimate  13.55
      baton     never practiced                   estimate  +0.50
    4 straight  Latoya Henry          left hand      timed  13.05
    Predicted                                     estimate  54.21
    """)
}

test "races are added, renamed, turned through and deleted" {
  var coach = Driver.new()
  expect coach.press("3").contains("There's no race yet")
  expect coach.press("n" + race_form(name: "Class 1") + "n" + race_form(name: "Class 2"))
    .contains("Race 2 of 2: Class 2")
  expect coach.press("]e" + race_form(name: retyped("Open"))).contains("Race 1 of 2: Open")
  expect coach.press("[Dy").contains("Race 1 of 1: Open")
  expect coach.press("Dy").contains("There's no race yet")
}

test "a race's sex and class are entered, edited, saved and undone" {
  var coach = Driver.at_teams(samples.empty_teams())
  expect coach.press("n" + race_form(name: "Final", sex: "G", class: "2"))
    .contains("Race 2 of 2: Final (girls, Class 2) ─")
  expect board_file.decode(board_file.encode(coach.state.board)) == coach.state.board
  expect coach.press("e" + race_form(name: "s")).contains("Finals (girls, Class 2) ─")
  expect coach.press("e" + race_form(sex: retyped("b"), class: clear_field))
    .contains("Finals (boys) ─")
  expect coach.press("u").contains("Finals (girls, Class 2) ─")
}

test "the smallest window has room for a usual name, with its sex and class" {
  var coach = Driver.at_teams(samples.example_meet(), (72, 15))
  expect coach.press("n" + race_form(name: "Class 3 Girls", sex: "g", class: "3"))
    .contains("3 of 3: Class 3 Girls (girls, Class 3) ")
}

test "a heading has its sex and class whole, whatever the name and the window" (
  category: Category,
  seed: u64,
) {
  var rng = random.new(seed), meet = samples.empty_teams()
  word = ["x", "Zoë ", "陸上"][rng.below(3)]
  meet.update_race(0, "A{word.repeat(rng.below(40))}", category)
  var coach = Driver.at_teams(meet, (72 + rng.below(60), 15))
  heading = coach.press("").lines()[1].cut_text("╮").0
  expect heading.contains("1 of 1: A") and heading.contains(category.suffix())
}

test "two races may share a name, as a heat and its final do" {
  var coach = Driver.at_teams(samples.one_team())
  expect coach.press("n" + race_form(name: "Class 2")).contains("Race 2 of 2: Class 2")
  expect board_file.decode(board_file.encode(coach.state.board)) == coach.state.board
}

test "teams are added and deleted, but a race keeps one" {
  var coach = Driver.at_teams(samples.one_team())
  screen = coach.press("t")
  expect screen.contains("Team A 1 of 2") and screen.contains("Predicted 4 legs open")
  expect coach.press("dd").contains("That's the race's only team")
  expect samples.names(coach.state.board, 0, 0) == "Ann Bev Cas Dee"
}

test "d does nothing in the reserves, and deletes a team at once among the teams" {
  var coach = Driver.at_teams(samples.example_meet())
  before = coach.press(right)
  expect coach.press("d") == before and coach.state.board == samples.example_meet()
  expect coach.press("{left}d").contains("Deleted Team A.")
  expect coach.state.race().teams == samples.example_meet().races[0].teams[1..]
}

test "d, D and e act on the team or the race at the cursor" {
  var meet = samples.empty_teams()
  for name in ["Class 3", "Open"] { meet.add_race(name) }
  (race_at, team) = (each(0..3), each(0..3))
  var leaders: List<Text> = ["Ann", "Bev", "Cas"]
  var races: List<Text> = ["Class 2", "Class 3", "Open"]
  for at, name in leaders {
    if at > 0 { meet.add_team(race_at) }
    meet.place(race_at, Spot { team: at, leg: :first }, samples.id_of(meet, name))
  }

  var coach = Driver.at_teams(meet)
  _ = coach.press("{"]".repeat(race_at)}{page_down.repeat(team)}d")
  _ = leaders.remove(team)
  for at, name in leaders {
    expect samples.names(coach.state.board, race_at, at) == "{name} - - -"
  }

  _ = coach.press("e" + race_form(name: " Girls"))
  races[race_at] += " Girls"
  expect coach.state.board.races.map(race => "{race.name}") == races

  _ = coach.press("Dy")
  _ = races.remove(race_at)
  expect coach.state.board.races.map(race => "{race.name}") == races
}

test "the page of teams follows the cursor" {
  var coach = Driver.at_teams(samples.one_team())
  screen = coach.press("tt]{page_down}{down.repeat(6)}")
  expect screen.contains("Team B") and not screen.contains("Team C")
  expect coach.press(down).contains("Team C 3 of 3")
}

test "however the coach gets to the reserves, only the leg on offer is underlined" {
  key: tui.Key = each(:tab, :enter, :escape, :left, :right, :up, :down, :home, :end, :page_down)
  var coach = Driver.at_teams(samples.one_team())
  _ = coach.press("\r{down}")
  coach.session.send_event(:key(key, each(tui.Mods.all)))
  rows = coach.frame().runs()
  if coach.session.focused_name() != "reserves" { return }

  // The first row is the title bar, which underlines the screen that's open.
  underlined = rows[1..].filter(runs => runs.any(run => run.style.underline))
  expect underlined.size == 1 and underlined[0].any(run => run.text.contains("Bev"))
}
