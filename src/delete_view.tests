import random
import extra/tui
import ./category { Category }
import ./driver { Driver, down, left, right }
import ./samples

test "whatever is pressed, whole or in pieces, a race goes only at a y straight after D" (
  seed: u64,
) {
  var rng = random.new(seed), coach = Driver.at_teams(samples.classed_meet())
  keys = [left, left, right, down, "D", "D", "y", "y", "Y", "d", "t", "]", "\x1by", "\x1bOD"]
  var asked_at: Size? = none
  for _ in 0..15 {
    key = keys[rng.below(keys.size)]
    for piece in if rng.below(2) == 0 {
      ["{key}"][..]
    } else {
      key.chars.map(char => "{char}")[..]
    } {
      var races = coach.state.board.races.map(race => "{race.name}")
      if asked_at is some(at) and piece == "y" { _ = races.remove(at) }
      is_asking = asked_at is none and piece == "D" and not races.is_empty()
      asked_at = if is_asking { coach.state.cursor.race_at } else { none }

      screen = coach.press(piece)
      expect coach.state.board.races.map(race => "{race.name}") == races
      expect screen.contains("Delete ") == is_asking
      if asked_at is some(at) { expect screen.contains("Delete {races[at]}?") }
    }
  }
}

test "any key but y closes the question, and does nothing else" {
  set_time_limit(120s)
  var events: List<tui.Event> = [:paste("y"), :key(:char('y'), :alt), :key(:char('y'), :ctrl)]
  for char in "123?DFNY[]cdefnqrstu é".chars { events.push(:key(:char(char), :plain)) }
  keys: List<tui.Key> = [:enter, :escape, :tab, :backspace, :up, :down, :left, :right, :page_down]
  for key in keys { events.append([:key(key, :plain), :key(key, :shift)]) }

  var coach = Driver.at_teams(samples.example_meet(), each((80, 24), (72, 15)))
  before = coach.press("t]]{each("", "\r{down}", "{right}{down}")}")
  (state, focused) = (copy coach.state, coach.session.focused_name())
  for event in events {
    expect coach.press("D").contains("Delete Class 2 Girls?")
    coach.session.send_event(event)
    expect coach.press("") == before and coach.state == state
    expect coach.session.focused_name() == focused and not coach.session.has_quit()
  }
}

test "the question names its key whatever the race's name, and offers no other" {
  var meet = samples.one_team()
  meet.update_race(0, "Open Girls ".repeat(each(1, 500)), Category {})
  var coach = Driver.at_teams(meet, (72, 15))
  screen = coach.press("D")
  expect screen.contains("Delete Open Girls") and screen.contains("Press y to delete it")
  expect not screen.contains("quit") and not screen.contains("add team")
}

test "a y in a window too small to show the question deletes nothing" {
  var coach = Driver.at_teams(samples.example_meet())
  _ = coach.press("D")
  coach.session.resize((60, 20))
  _ = coach.press("y")
  coach.session.resize((80, 24))
  expect coach.press("").contains("Delete Class 2 Girls?")
  expect coach.state.board == samples.example_meet()
}
