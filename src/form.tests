import random
import extra/term_ui as ui
import extra/tui
import ./driver {
  Driver, athlete_form, backspace, clear_field, down, left, save_form, to_athlete_field, up,
}
import ./samples

test "editing an athlete and changing nothing leaves them as they were" (runner: Athlete) {
  trimmed = Athlete { ..runner, name: unicode.trim(runner.name) }
  expect for_athlete(AthleteId(0), runner).athlete() == trimmed
}

test "whatever is typed is either read or blamed on its own field" (text: Text, choice: u8) {
  var filled = for_athlete(AthleteId(0), Athlete { name: "Ann", straight: 12 })
  field = filled.typed.keys()[choice % filled.typed.size]
  filled.typed[field] = text
  _ = filled.athlete() catch problem {
    expect problem.field == field
    return
  }
}

test "typing after a refusal goes in at the cursor" {
  var coach = Driver.at_teams(samples.example_meet())
  expect coach.press("1\r{to_athlete_field(:event_limit)}0{save_form}")
    .contains("With relays, that makes 1 event. Free a leg first.")
  expect coach.press("3").contains("Event limit 03 ")
  expect coach.press(save_form).contains("Alecia Grant 12.31 12.78 13.95 left 1 of 3 ")
}

test "an athlete is entered field by field" {
  var coach = Driver.new()
  expect coach.press("").contains("Press a to add an athlete")
  expect coach.press(
    "a" + athlete_form(
      name: "Kerry-Ann",
      straight: "12.5",
      bend: "12.81",
      start: "13",
      hand: "L",
      event_limit: "3",
      other_events: "1",
      sex: "g",
      class: "2",
    )
  ).contains("Kerry-Ann 12.50 12.81 13.00 left 1 of 3 girl 2")
}

test "only a name and a straight are needed" {
  var coach = Driver.new()
  expect coach.press("a Zoë \r14{save_form}").contains("Zoë 14.00 - - either 0 of 2 - -")
}

test "a sex is g or b in either case, and a class is from 1 to 4" {
  (sex, shown) = each(("g", "girl"), ("G", "girl"), ("b", "boy"), (" B ", "boy"), ("", "-"))
  class = each(1..5)
  var coach = Driver.new()
  expect coach.press("a" + athlete_form(name: "Ann", straight: "12", sex: sex, class: "{class}"))
    .contains("0 of 2 {shown} {class}")
}

// Returns the keys for a name and a straight, and then goes on to type in a later field.
fn ann_with(field: Field, keys: Str) -> Text {
  "Ann\r12{to_athlete_field(field, from: :straight)}{keys}"
}

test "any other sex or class is refused" {
  (keys, field, message) = each(
    (each("x", "girl", "gb", "1"), "sex", "g for girl or b for boy"),
    ("g\r" + each("0", "5", "2.5", "02", "+2", "g"), "class", "from 1 to 4"),
  )

  var coach = Driver.new(size: (72, 15))
  expect coach.press("a{ann_with(:sex, keys)}{save_form}").contains(message)
  expect coach.session.focused_name() == field and coach.state.board.squad.athletes.is_empty()
}

test "a mistake keeps the form open, at the field that has it" {
  (keys, field, message): (Text, Str, Str) = each(
    (" \r12", "name", "Type a name"),
    ("Ann", "straight", "needs a time for the straight"),
    ("Ann\r12.345", "straight", "at most two decimal places"),
    ("Ann\r4.99", "straight", "from 5 to 60"),
    (ann_with(:bend, "60.01"), "bend", "from 5 to 60"),
    (ann_with(:start, "fast"), "start", "Type seconds"),
    (ann_with(:hand, "x"), "hand", "r for right"),
    (ann_with(:event_limit, "-1"), "event_limit", "whole number"),
    (ann_with(:event_limit, "1\r2"), "other_events", "over the event limit of 1"),
  )
  var coach = Driver.new()
  expect coach.press("a{keys}{save_form}").contains(message)
  expect coach.session.focused_name() == field and coach.state.board.squad.athletes.is_empty()
}

test "a race's form refuses any other sex or class" {
  (keys, field) = each(("x", "sex"), ("\r0", "class"), ("\r5", "class"), ("\r2.5", "class"))
  var coach = Driver.at_teams(samples.example_meet(), (72, 15))
  expect coach.press("{each("nFinal", "e")}\r{keys}{save_form}").contains("or leave it blank.")
  expect coach.session.focused_name() == field and coach.state.board == samples.example_meet()
}

test "a name that can't be seen is refused, for an athlete or a race" {
  name = each("\u{200b}", "\u{ad} \u{2060}")
  (opening, rest) = each(("1a", "\r12.5"), ("1\r", ""), ("n", ""), ("e", ""), ("]N", ""))
  var coach = Driver.at_teams(samples.example_meet())
  expect coach.press("{opening}{clear_field}\x1b[200~{name}\x1b[201~{rest}{save_form}")
    .contains("Type a name, in plain text.")
  expect coach.session.focused_name() == "name" and coach.state.board == samples.example_meet()
}

test "a name that can be seen may have an invisible character too" {
  var coach = Driver.new()
  _ = coach.press("aAnn\u{200b}Lee\r12.5{save_form}")
  expect coach.state.board.squad.athletes.map((_, runner) => "{runner.name}") == ["Ann\u{200b}Lee"]
}

test "a new event limit replaces the old one" {
  var coach = Driver.at_teams(samples.example_meet())
  to_limit = "\r{to_athlete_field(:event_limit)}"
  expect coach.press("1{down}{down}{to_limit}4{save_form}")
    .contains("Chantelle Reid 12.55 13.02 13.98 left 3 of 4 ")
  expect coach.press("{up}{up}{to_limit}10{save_form}")
    .contains("Alecia Grant 12.31 12.78 13.95 left 1 of 10 ")
}

test "a name is added to, a time is mended after Backspace, and other typing replaces" {
  var coach = Driver.at_teams(samples.example_meet())
  to_hand = to_athlete_field(:hand, from: :bend)
  expect coach.press("1{down}\r-Lee\r{backspace}5\r12.7{to_hand}l{save_form}")
    .contains("Brianna Campbell-Lee 12.45 12.70 13.52 left")
}

test "a baton's new time replaces the old one" {
  var coach = Driver.at_teams(samples.example_meet())
  expect coach.press("{down.repeat(5)}\r").contains("Deandra Williams to Chantelle Reid")
  screen = coach.press("4.1\r")
  expect screen.contains("4.10 in the zone timed +0.32")
    and screen.contains("Predicted estimate 52.70")
}

// Sends the events to a bare field. Returns its text, and whether it passed any of them on.
fn bare_field(start: Str, events: [tui.Event]) -> (Text, Bool) {
  var session = ui.Session.new((80, 1)), value = "{start}", has_passed = false
  for event in events { session.send_event(event) }
  _ = session.render((edit provider) => with ui.View = edit provider {
    _ = ui.text_input("field", edit value)
    ui.on_event(_ => {
      has_passed = true
      true
    })
  })

  (value, has_passed)
}

const insertions: List<tui.Event> = [
  :key(:char('4'), :plain),
  :key(:char('é'), :plain),
  :key(:char(' '), :plain),
  :paste("12.5"),
]

const mends: List<tui.Event> = [
  :key(:backspace, :plain),
  :key(:delete, :plain),
  :key(:left, :plain),
  :key(:right, :plain),
  :key(:home, :plain),
  :key(:char('e'), :ctrl),
]

test "in any form, a field but the name starts afresh just when typing comes first" (seed: u64) {
  set_time_limit(120s)
  var rng = random.new(seed), coach = Driver.at_teams(samples.classed_meet())
  _ = coach.press(each("1a", "1\r", "2\r{down}\r", "{down.repeat(5)}\r", "n", "e", "N"))
  opened = coach.form()?.typed else panic("a form is open")
  fields = opened.keys()
  var done = Map.of(fields, field => (field, List<tui.Event>()))
  for _ in 0..20 {
    at = fields.find_where(field => coach.session.focused_name() == field.name)
      else panic("a field has the focus")
    if rng.below(2) == 0 {
      next = if at + 1 < fields.size { "\r" } else { "\t" }
      _ = coach.press([next, "\t", driver.shift_tab, "{up}", "{down}"][rng.below(5)])
    } else {
      choices = [insertions[..], mends[..]][rng.below(2)]
      event = choices[rng.below(choices.size)]
      done[fields[at]].push(event)
      coach.session.send_event(event)
      _ = coach.frame()
    }
  }

  for field, events in done {
    is_replaced = field != :name and events.first() is some(first) and insertions.has(first)
    start = if is_replaced { "" } else { opened[field][..] }
    expect coach.form()?.typed[field] == bare_field(start, events).0
  }
}

test "a key counts as the first thing done in a field just when the field takes it" {
  set_time_limit(120s)
  mods: tui.Mods = each(:plain, :shift, :alt, :ctrl, :ctrl_alt)
  var keys: List<tui.Key> = [:backspace, :delete, :insert, :left, :right, :home, :end, :tab]
  keys.append([:up, :down, :page_up, :page_down, :function(5)])
  for char in "abdefghijklmnopqrtuvwxy_-/? ".chars { keys.push(:char(char)) }  // c, s and z end it.
  for key in keys {
    var coach = Driver.at_teams(samples.one_team())
    _ = coach.press("{down}\r")
    events: List<tui.Event> = [:key(key, mods), :key(:char('4'), :plain)]
    for event in events { coach.session.send_event(event) }
    _ = coach.frame()

    (after_key, has_passed) = bare_field("3.80", events[..1])
    is_editing = not has_passed and after_key.size <= "3.80".size
    expect coach.form()?.typed[:zone_time]
      == bare_field(if is_editing { "3.80" } else { "" }, events).0
  }
}

test "a key that a small window ignores isn't the first thing done in a field" {
  var coach = Driver.at_teams(samples.one_team())
  _ = coach.press("{down}\r")
  coach.session.resize((60, 20))
  _ = coach.press(each("5", left))
  coach.session.resize((80, 24))
  expect coach.press("").contains("Time in zone 3.80 ")
  expect coach.press("4\r").contains("4.00 in the zone")
}
