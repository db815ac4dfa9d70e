// These check the rules on what the coach actually sees, by reading the screen's text.
import random
import ./athlete
import ./board { Board }
import ./board_file
import ./cards
import ./category { Category }
import ./driver { Driver, down, escape, keystrokes, left, page_down, right, up }
import ./lineup { Leg, Lineup }
import ./plain_rules
import ./prediction
import ./race { Spot }
import ./samples
import ./squad { Pair }

// Adds up a team's seven lines as they're printed, and compares that with the eighth.
fn check_lines(lines: [Text], meet: Board, lineup: Lineup, wanted: Category) {
  words = lines.map(line => line.words().list())
  expect words[7][0] == "Predicted"
  for zone in 0..3 {
    [some(giver), some(receiver)] = lineup.runners[zone..zone + 2] else continue
    is_timed = meet.squad.zone_times.has(Pair { giver, receiver })
    expect words[2 * zone + 1].has("estimate") == not is_timed
  }

  for leg, on in lineup.runners {
    runner = meet.squad.athlete(on else continue)
    is_marked = words[2 * leg].has("up") or words[2 * leg].has("(up)")
    expect is_marked == plain_rules.is_up(runner, wanted)
    timed: athlete.RunTime? = [runner.start, runner.straight, runner.bend, runner.straight][leg]
    [.., label, time] = words[2 * leg] else panic("a leg has a label and a time")
    if timed is some(taken) {
      expect label == "timed" and time == taken.text()
    } else {
      expect label == "estimate"
    }
  }

  has_estimate = words[..7].any(line => line.has("estimate"))
  expect words[7].has("estimate") == (has_estimate and not lineup.runners.has(none))

  hundredths = words.map(line => line[line.size - 1].replace(".", "").to_int())
  if lineup.runners.has(none) {
    expect hundredths[7] is none
  } else {
    expect hundredths[7] == hundredths[..7].sum(part => part else panic("a part isn't shown"))
  }
}

// Checks each team that's on the screen, and returns how many there are.
fn check_screen(edit coach: Driver) -> Int {
  text = coach.frame().text()
  state = coach.state
  if state.screen != :teams or state.dialog is not none { return 0 }
  lines = text.lines().map(line => "{line.split_text("│").get(1) else ""}")
  var count = 0
  for at, line in lines {
    // A heading is "Team B   2 of 3", or just "Team A" if that's the only one.
    heading = (line.strip_prefix(" Team ") else continue).words().list()
    number = if heading.size == 1 { 1 } else { heading[1].to_int() else panic("it has no number") }
    race = state.race()
    check_lines(lines[at + 1..at + 9], state.board, race.teams[number - 1], race.category)
    count += 1
  }

  count
}

fn check_cards(meet: Board) {
  teams = meet.races.flat_map(
    race => race.teams.filter(lineup => lineup != Lineup {}).map(lineup => (lineup, race.category))
  )
  printed = cards.all_cards(meet)
  expect printed.size == teams.size
  for at, card in printed {
    check_lines(card.lines()[2..10].map(line => "{line}"), meet, teams[at].0, teams[at].1)
  }
}

// Counts legs directly, without the board's own helpers.
fn check_entries(meet: Board) {
  for id, runner in meet.squad.athletes {
    legs = meet.races.map(race => race.teams.sum(lineup => lineup.runners.count(on => on == id)))
    expect legs.all(count => count <= 1) and legs.sum() + runner.other_events <= runner.event_limit
    for at, race in meet.races { expect legs[at] == 0 or not race.sitting_out.has(id) }
    expect plain_rules.may_run_all(runner, plain_rules.entries(meet.races, id))
  }
}

test "whatever is pressed, the rules hold and all of it can be undone" (
  seed: u64,
  choices: [u8; 30],
) {
  set_time_limit(120s)
  start = samples.random_meet(seed, has_classes: each(false, true))
  var coach = Driver.at_teams(start)
  for choice in choices {
    coach.session.send_keys(keystrokes[choice % keystrokes.size])
    _ = check_screen(edit coach)
    check_entries(coach.state.board)
  }

  check_cards(coach.state.board)
  saved = board_file.encode(coach.state.board)
  expect board_file.encode(board_file.decode(saved)) == saved
  while not coach.state.history.is_empty() { coach.state.undo() }
  expect coach.state.board == start
}

test "the keys that move and fill leave the times and who sits out alone" (
  seed: u64,
  choices: [u8; 20],
) {
  keys = [up, down, left, right, page_down, "]", "\r", "\r", "r", "f", "F"]
  start = samples.random_meet(seed)
  var coach = Driver.at_teams(start)
  for choice in choices {
    _ = coach.press(keys[choice % keys.size])
    if coach.form() is not none { _ = coach.press(escape) }
  }

  meet = coach.state.board
  expect meet.squad == start.squad
  for at, race in meet.races { expect race.sitting_out == start.races[at].sitting_out }
}

test "whatever is pressed while a save is failing, the line below isn't blank" (seed: u64) {
  var rng = random.new(seed), coach = Driver.at_teams(samples.random_meet(seed))
  coach.save_problem = "Can't save"
  for _ in 0..15 {
    coach.session.send_keys(keystrokes[rng.below(keystrokes.size)])
    expect not coach.line_below().is_empty()
  }
}

test "a team whose parts are all timed has no label, until a leg is an estimate" {
  var meet = samples.one_team()
  for (giver, receiver) in [("Bev", "Cas"), ("Cas", "Dee")] {
    meet.set_zone_time(samples.pair_of(meet, giver, receiver), 4)
  }

  id = samples.id_of(meet, "Cas")
  bend: athlete.RunTime? = each(13.11, none)
  meet.update_athlete(id, athlete.Athlete { ..meet.squad.athlete(id), bend })
  var coach = Driver.at_teams(meet)
  expect coach.press("").contains("Predicted estimate") == (bend is none)
  expect check_screen(edit coach) == 1
  check_cards(meet)
}

test "a window of any size shows a team whole or not at all" (columns: u8, rows: u8) {
  var meet = samples.one_team()
  id = samples.id_of(meet, "Ann")
  meet.update_athlete(id, athlete.Athlete { name: "Shelly-Ann ".repeat(30), straight: 60 })
  var coach = Driver.at_teams(meet, (Int(columns), Int(rows)))
  expect check_screen(edit coach) == if columns >= 72 and rows >= 15 { 1 } else { 0 }
  for keys in ["?", escape, "2", "1", "a"] { _ = coach.press(keys) }
}

test "the mark for running up cuts no time or label, whatever the name and the window" (seed: u64) {
  var rng = random.new(seed), meet = samples.varied_meet(edit rng, 1, 9)
  ids = meet.squad.roll()
  for id in ids {
    meet.update_athlete(id, athlete.Athlete { ..meet.squad.athlete(id), class: 3 })
  }

  meet.update_race(0, "Race", Category { class: 2 })
  for at, leg in Leg.all { meet.place(0, Spot { team: 0, leg }, ids[at]) }
  var coach = Driver.at_teams(meet, (72 + rng.below(30), 15))
  expect check_screen(edit coach) == 1
  check_cards(meet)

  rows = coach.reserve_rows()
  for at, id in ids[4..] {
    runner = meet.squad.athlete(id)
    label = if runner.start is none { "est " } else { "" }
    expect rows[at].ends_with(" up {label}{prediction.run_part(runner, :start).time}")
  }
}
