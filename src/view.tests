// These check the rules on what the coach actually sees, by reading the screen's text.
import random
import ./athlete
import ./board { Board }
import ./board_file
import ./cards
import ./category { Category }
import ./driver {
  Driver, athlete_form, backspace, clear_field, down, escape, left, page_down, race_form, retyped,
  right, save_form, start_of_field, up,
}
import ./lineup { Leg, Lineup }
import ./plain_rules
import ./prediction
import ./race { Spot }
import ./samples
import ./squad { Pair }

// Adds up a team's seven lines as they're printed, and compares that with the eighth.
fn check_lines(lines: [Text], meet: Board, runners: Lineup, wanted: Category) {
  words = lines.map(line => line.words().list())
  expect words[7][0] == "Predicted"
  for zone in 0..3 {
    [some(giver), some(receiver)] = runners.runners[zone..zone + 2] else continue
    is_timed = meet.squad.zone_times.has(Pair { giver, receiver })
    expect words[2 * zone + 1].has("estimate") == not is_timed
  }

  for leg, on in runners.runners {
    runner = meet.squad.athlete(on else continue)
    is_marked = words[2 * leg].has("up") or words[2 * leg].has("(up)")
    expect is_marked == plain_rules.is_up(runner, wanted)
    timed: athlete.RunTime? = [runner.start, runner.straight, runner.bend, runner.straight][leg]
    [.., label, time] = words[2 * leg] else panic("a leg has a label and a time")
    if timed is some(taken) {
      expect label == "timed" and time == taken.text()
    } else {
      expect label == "estimate"
    }
  }

  has_estimate = words[..7].any(line => line.has("estimate"))
  expect words[7].has("estimate") == (has_estimate and not runners.runners.has(none))

  hundredths = words.map(line => line[line.size - 1].replace(".", "").to_int())
  if runners.runners.has(none) {
    expect hundredths[7] is none
  } else {
    expect hundredths[7] == hundredths[..7].sum(part => part else panic("a part isn't shown"))
  }
}

// Checks each team that's on the screen, and returns how many there are.
fn check_screen(edit coach: Driver) -> Int {
  text = coach.frame().text()
  state = coach.state
  has_dialog = state.form is not none or state.is_help_open or state.is_asking_to_delete
  if state.screen != :teams or has_dialog { return 0 }
  lines = text.lines().map(line => "{line.split_text("│").get(1) else ""}")
  var count = 0
  for at, line in lines {
    // A heading is "Team B   2 of 3", or just "Team A" if that's the only one.
    heading = (line.strip_prefix(" Team ") else continue).words().list()
    number = if heading.size == 1 { 1 } else { heading[1].to_int() else panic("it has no number") }
    entered = state.race()
    check_lines(lines[at + 1..at + 9], state.board, entered.teams[number - 1], entered.category)
    count += 1
  }

  count
}

fn check_cards(meet: Board) {
  teams = meet.races.flat_map(
    entered => entered.teams.filter(team => team != Lineup {}).map(team => (team, entered.category))
  )
  printed = cards.all_cards(meet)
  expect printed.size == teams.size
  for at, card in printed {
    check_lines(card.lines()[2..10].map(line => "{line}"), meet, teams[at].0, teams[at].1)
  }
}

// Counts legs directly, without the board's own helpers.
fn check_entries(meet: Board) {
  for id, runner in meet.squad.athletes {
    legs = meet.races.map(entered => entered.teams.sum(team => team.runners.count(on => on == id)))
    expect legs.all(count => count <= 1) and legs.sum() + runner.other_events <= runner.event_limit
    for at, entered in meet.races { expect legs[at] == 0 or not entered.sitting_out.has(id) }
    expect plain_rules.may_run_all(runner, plain_rules.entries(meet.races, id))
  }
}

const keystrokes: List<Text> = [
  up,
  down,
  down,
  left,
  right,
  page_down,
  "\r",
  "\r",
  "\r",
  "\t",
  escape,
  "f",
  "F",
  "r",
  "s",
  "t",
  "d",
  "]",
  "u",
  "3",
  "3",
  "1",
  "2",
  "?",
  "D",
  "Dy",
  "n" + race_form(name: "Open"),
  "N{save_form}",
  "N" + race_form(class: retyped("1")),
  "aZed\r11{save_form}",
  "{clear_field}3.9\r",
  "3e" + race_form(class: retyped("2")),
  "3e" + race_form(sex: clear_field, class: retyped("3")),
  "1\r" + athlete_form(class: retyped("3")),
]

test "whatever is pressed, the rules hold and all of it can be undone" (
  seed: u64,
  choices: [u8; 30],
) {
  set_time_limit(120s)
  start = samples.random_meet(seed, has_classes: each(false, true))
  var coach = Driver.at_teams(start)
  for choice in choices {
    coach.session.send_keys(keystrokes[choice % keystrokes.size])
    _ = check_screen(edit coach)
    check_entries(coach.state.board)
  }

  check_cards(coach.state.board)
  saved = board_file.encode(coach.state.board)
  expect board_file.encode(board_file.decode(saved)) == saved
  while not coach.state.history.is_empty() { coach.state.undo() }
  expect coach.state.board == start
}

test "the keys that move and fill leave the times and who sits out alone" (
  seed: u64,
  choices: [u8; 20],
) {
  keys = [up, down, left, right, page_down, "]", "\r", "\r", "r", "f", "F"]
  start = samples.random_meet(seed)
  var coach = Driver.at_teams(start)
  for choice in choices {
    _ = coach.press(keys[choice % keys.size])
    if coach.state.form is not none { _ = coach.press(escape) }
  }

  meet = coach.state.board
  expect meet.squad == start.squad
  for at, entered in meet.races { expect entered.sitting_out == start.races[at].sitting_out }
}

test "whatever is pressed while a save is failing, the line below isn't blank" (seed: u64) {
  var rng = random.new(seed), coach = Driver.at_teams(samples.random_meet(seed))
  coach.state.save_problem = "Can't save"
  for _ in 0..15 {
    coach.session.send_keys(keystrokes[rng.below(keystrokes.size)])
    expect not coach.line_below().is_empty()
  }
}

test "a team whose parts are all timed has no label, until a leg is an estimate" {
  var meet = samples.one_team()
  for (giver, receiver) in [("Bev", "Cas"), ("Cas", "Dee")] {
    meet.set_zone_time(samples.pair_of(meet, giver, receiver), 4)
  }

  id = samples.id_of(meet, "Cas")
  bend: athlete.RunTime? = each(13.11, none)
  meet.update_athlete(id, athlete.Athlete { ..meet.squad.athlete(id), bend })
  var coach = Driver.at_teams(meet)
  expect coach.press("").contains("Predicted estimate") == (bend is none)
  expect check_screen(edit coach) == 1
  check_cards(meet)
}

test "a window of any size shows a team whole or not at all" (columns: u8, rows: u8) {
  var meet = samples.one_team()
  id = samples.id_of(meet, "Ann")
  meet.update_athlete(id, athlete.Athlete { name: "Shelly-Ann ".repeat(30), straight: 60 })
  var coach = Driver.at_teams(meet, (Int(columns), Int(rows)))
  expect check_screen(edit coach) == if columns >= 72 and rows >= 15 { 1 } else { 0 }
  for keys in ["?", escape, "2", "1", "a"] { _ = coach.press(keys) }
}

test "the mark for running up cuts no time or label, whatever the name and the window" (seed: u64) {
  var rng = random.new(seed), meet = samples.varied_meet(edit rng, 1, 9)
  ids = meet.squad.roll()
  for id in ids {
    meet.update_athlete(id, athlete.Athlete { ..meet.squad.athlete(id), class: 3 })
  }

  meet.update_race(0, "Race", Category { class: 2 })
  for at, leg in Leg.all { meet.place(0, Spot { team: 0, leg }, ids[at]) }
  var coach = Driver.at_teams(meet, (72 + rng.below(30), 15))
  expect check_screen(edit coach) == 1
  check_cards(meet)

  rows = coach.reserve_rows()
  for at, id in ids[4..] {
    runner = meet.squad.athlete(id)
    label = if runner.start is none { "est " } else { "" }
    expect rows[at].ends_with(" up {label}{prediction.run_part(runner, :start).time}")
  }
}

test "a window that's too small says so" {
  var coach = Driver.at_teams(samples.one_team(), each((71, 24), (80, 14)))
  expect coach.press("Dy").contains("at least 72 by 15") and coach.state.board.races.size == 1
  _ = coach.press("q")
  expect coach.session.has_quit()
}

test "? lists the keys" {
  var coach = Driver.new()
  expect coach.press("?").contains("add, edit or delete a race")
  expect coach.press("").contains("N copy this race, with its teams")
  expect not coach.press(escape).contains("add, edit or delete a race")
}

test "a form doesn't leave the end of a total showing" {
  var coach = Driver.at_teams(samples.one_team(), (350, 24))
  expect not coach.press("{down}\r").contains("│.90")
}

test "the list of keys doesn't leave the end of a preview showing" {
  var coach = Driver.at_teams(samples.example_meet(), (80, 15))
  _ = coach.press("F\r{page_down}?")
  expect not coach.line_below().contains("est")
}

// Returns the screen's lines with blanks for the dialog's box. Every character here takes one
// column.
fn lines_around_dialog(screen: Str, title: Str) -> List<Text> {
  lines = screen.lines()
  top = lines.find_where(line => line.contains("╭ {title}")) else panic("it isn't open")
  start = lines[top].cut_text("╭ {title}").0.char_count()
  width = lines[top].char_list()[start..].find('╮') else panic("it has a corner")
  var around = lines.map(line => "{line}")
  for at in top..lines.size {
    cells = lines[at].char_list()
    blanked = cells[..start] + List.filled(width + 1, Char(' ')) + cells[start + width + 1..]
    around[at] = blanked.map(cell => "{cell}").join("")
    if cells[start] == '╰' { break }
  }

  around
}

test "a dialog in a window of any size leaves each time whole or covers all of it" (seed: u64) {
  var rng = random.new(seed), meet = samples.one_team()
  for name in ["Eve", "Fay"] { meet.remove_athlete(samples.id_of(meet, name)) }
  var coach = Driver.at_teams(meet, (72 + rng.below([60, 500][rng.below(2)]), 15 + rng.below(15)))
  _ = coach.press("\r{down}")
  (key, title) = [("?", "Keys"), ("n", "New race")][rng.below(2)]
  coach.session.send_keys(key)
  lines = lines_around_dialog(coach.frame().text(), title)

  // These are the total and the preview.
  for (at, whole) in [(10, "estimate  51.90"), (coach.frame().rows - 3, "51.90 est to 52.31 est")] {
    rest = lines[at].replace("Leg 2", "")
    expect rest.contains(whole)
      or not (rest.contains("est") or rest.bytes.any(byte => byte.is_digit()))
  }
}

test "a dialog shows all of a reserve's time and its label, or none of it" {
  (key, title, sizes) = each(
    ("?", "Keys", [(80, 24), (86, 24), (88, 24), (92, 24)][..]),
    ("n", "New race", [(72, 15), (76, 15)][..]),
  )

  var coach = Driver.at_teams(samples.example_meet(), each(sizes))
  at = coach.press("").lines().find_where(line => line.contains("Shanice"))
    else panic("she's a reserve")
  coach.session.send_keys(key)
  rest = lines_around_dialog(coach.frame().text(), title)[at]
  expect rest.contains("est 14.45")
    or not (rest.contains("est") or rest.bytes.any(byte => byte.is_digit()))
  expect coach.press(escape).contains("Shanice Gordon est 14.45")
}

const figure_chars = ascii_set("0123456789+-.")

// Returns the columns of each time in the line, along with those of a label that's before it.
fn times_in(line: Str) -> List<(Size, Size)> {
  var spans = List<(Size, Size)>(), column = 0, label_at: Size? = none
  for word in line.split(' ') {
    end = column + word.char_count()
    if word.contains(".") and word.trim_chars(figure_chars).is_empty() {
      spans.push((label_at else column, end))
    }

    if not word.is_empty() {
      label_at = if word is "est" | "estimate" | "timed" { column } else { none }
    }

    column = end + 1
  }

  spans
}

test "no dialog on any screen leaves part of a time, or a time without its label" (seed: u64) {
  var rng = random.new(seed)
  size = (72 + rng.below([30, 100, 400][rng.below(3)]), 15 + rng.below(15))
  (keys, title) = each(
    ("?", "Keys"),
    ("n", "New race"),
    ("N", "Copy race"),
    ("D", "Delete race"),
    ("{down}\r", "Brianna Campbell to"),
    ("1?", "Keys"),
    ("1a", "New athlete"),
    ("2?", "Keys"),
    ("2\r\r", "Alecia Grant to"),
  )

  var coach = Driver.at_teams(samples.example_meet(), size)
  coach.session.send_keys("F{keys}")
  covered = coach.frame().text()
  around = lines_around_dialog(covered, title)
  coach.session.send_keys(escape)
  var count = 0
  for at, line in coach.frame().text().lines() {
    for (start, end) in times_in(line) {
      shown = around[at].char_list()[start..end]
      expect shown == line.char_list()[start..end] or shown.all(cell => cell == ' ')
      count += 1
    }
  }

  expect count > 0
}

test "a form comes back from a small window with the cursor where it was" {
  var coach = Driver.at_teams(samples.example_meet())
  _ = coach.press("1aZoe Lee\r12.")
  coach.session.resize((60, 20))
  _ = coach.press(each("", "q"))
  expect not coach.session.has_quit()
  coach.session.resize((80, 24))
  expect coach.press("50{save_form}").contains("Zoe Lee 12.50")
}

test "q doesn't quit while a form is open, and isn't offered" {
  var coach = Driver.at_teams(samples.example_meet())
  _ = coach.press("1aMoni")
  coach.session.resize(each((60, 20), (80, 24)))
  screen = coach.press("q")
  expect not coach.session.has_quit()
  expect not screen.contains("quit")
}

const typing: List<Text> = [
  "Monique Palmer",
  "12.",
  "5",
  "q",
  "\t",
  down,
  left,
  left,
  start_of_field,
  backspace,
  "\x1b[200~pasted\x1b[201~",
]

test "a spell in a small window changes nothing, whatever is open or pressed" (seed: u64) {
  set_time_limit(120s)
  var rng = random.new(seed)
  keys = each(
    "1a",
    "1{down}\r",
    "2\r{down}\r",
    "{down}\r",
    "{right}n",
    "{right}N",
    "e",
    "r",
    right,
    "\r{down}",
    "?",
    "D",
  )
  var coach = Driver.at_teams(samples.example_meet())
  var steady = Driver.at_teams(samples.example_meet())
  _ = coach.press(keys)
  has_form = coach.state.form is not none
  typed =
    List.filled_by(if has_form { rng.below(8) } else { 0 }, _ => typing[rng.below(typing.size)])
  _ = coach.press(typed.join(""))
  _ = steady.press(keys + typed.join(""))

  for size in [(rng.below(72), rng.below(30)), (rng.below(100), rng.below(15))] {
    coach.session.resize(size)
    for choices in [typing[..], keystrokes[..], [save_form]] {
      key = choices[rng.below(choices.size)]
      if has_form or not key.contains("q") { _ = coach.press(key) }
    }
  }

  coach.session.resize((80, 24))
  for key in ["", "7", "\r", escape, down, "\r"] {
    expect coach.press(key) == steady.press(key) and not coach.session.has_quit()
    expect coach.frame().cursor == steady.frame().cursor
    expect ui.highlighted_text(coach.frame()) == ui.highlighted_text(steady.frame())
  }
}

test "Ctrl-C still ends the program in a small window with a form open" {
  var coach = Driver.at_teams(samples.example_meet())
  _ = coach.press("1a")
  coach.session.resize((60, 20))
  _ = coach.press("\x03")
  expect coach.session.has_quit()
}
