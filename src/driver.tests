// Runs the view with no terminal, for the tests of each screen.
import extra/term_ui as ui
import extra/tui
import ./app { App }
import ./board { Board }
import ./form { Field, Form }
import ./view

pub const up = "\x1b[A"
pub const down = "\x1b[B"
pub const right = "\x1b[C"
pub const left = "\x1b[D"
pub const page_up = "\x1b[5~"
pub const page_down = "\x1b[6~"
pub const shift_tab = "\x1b[Z"
pub const escape = "\x1b"
pub const backspace = "\x7f"
pub const start_of_field = "\x01"
pub const clear_field = "\x15"
pub const save_form = "\x13"

// The order in which the tests expect Enter to visit the fields.
const athlete_fields: List<Field> = [
  :name,
  :straight,
  :bend,
  :start,
  :hand,
  :event_limit,
  :other_events,
  :sex,
  :class,
]

const race_fields: List<Field> = [:name, :sex, :class]

// Returns the presses of Enter that lead to a field of an athlete's form.
pub fn to_athlete_field(field: Field, from: Field = :name) -> Text {
  enters_between(athlete_fields, from, field)
}

pub fn to_race_field(field: Field) -> Text { enters_between(race_fields, :name, field) }

fn enters_between(fields: [Field], from: Field, to: Field) -> Text {
  (some(start), some(end)) = (fields.find(from), fields.find(to)) else panic("it has no such field")
  "\r".repeat(end - start)
}

// Returns the keys for each field of an athlete's form, each followed by Enter, which saves it.
pub fn athlete_form(
  name: Str = "",
  straight: Str = "",
  bend: Str = "",
  start: Str = "",
  hand: Str = "",
  event_limit: Str = "",
  other_events: Str = "",
  sex: Str = "",
  class: Str = "",
) -> Text {
  [name, straight, bend, start, hand, event_limit, other_events, sex, class].join("\r") + "\r"
}

// The same, for a race's form.
pub fn race_form(name: Str = "", sex: Str = "", class: Str = "") -> Text {
  [name, sex, class].join("\r") + "\r"
}

// Returns the keys that erase a field and type the text in it.
pub fn retyped(text: Str) -> Text { "{clear_field}{text}" }

// What the tests of random keys choose among.
pub const keystrokes: List<Text> = [
  up,
  down,
  down,
  left,
  right,
  page_down,
  "\r",
  "\r",
  "\r",
  "\t",
  escape,
  "f",
  "F",
  "r",
  "s",
  "t",
  "d",
  "]",
  "u",
  "3",
  "3",
  "1",
  "2",
  "?",
  "D",
  "Dy",
  "n" + race_form(name: "Open"),
  "N{save_form}",
  "N" + race_form(class: retyped("1")),
  "aZed\r11{save_form}",
  "{clear_field}3.9\r",
  "3e" + race_form(class: retyped("2")),
  "3e" + race_form(sex: clear_field, class: retyped("3")),
  "1\r" + athlete_form(class: retyped("3")),
]

const punctuation = ascii_set("(),.")

pub data Driver { state: App, session: ui.Session, save_problem: Text? = none }

pub fn Driver.new(take state: App = App {}, size: (Int, Int) = (80, 24)) -> Driver {
  Driver { state, session: ui.Session.new(size) }
}

pub fn Driver.at_teams(take meet: Board, size: (Int, Int) = (80, 24)) -> Driver {
  Driver.new(App { board: meet, screen: :teams }, size)
}

pub fn Driver.frame(edit self) -> tui.Frame {
  @session.render((edit provider) => with ui.View = edit provider {
    _ = view.show(edit @state, @save_problem)
  })
}

// Types the keys, and returns the screen with each run of spaces made into one.
pub fn Driver.press(edit self, keys: Str) -> Text {
  @session.send_keys(keys)
  @frame().text().lines().map(line => line.words().list().join(" ")).join("\n")
}

// Returns the form that's open.
pub fn Driver.form(self) -> Form? {
  if @state.dialog is some(:form(open)) { open } else { none }
}

// Returns the lines of the reserves' panel that aren't blank.
pub fn Driver.reserve_rows(edit self) -> List<Text> {
  @press("").lines().filter_map(line => {
    row = (try line.cut_text("││").1).replace("│", "").replace("┃", "")
    if row.is_blank() { none } else { "{row.trim()}" }
  })
}

// Returns the line below the board, which has the two lines of keys under it.
pub fn Driver.line_below(edit self) -> Text {
  lines = @frame().text().lines().map(line => "{line.trim_end()}")
  lines[lines.size - 3]
}

// Types the keys, and reads the times below the board, each as "A 52.10" or "A 52.50 est". A team
// that has lost its time reads "A open".
pub fn Driver.times_after(edit self, keys: Str) -> List<Text> {
  @session.send_keys(keys)
  line = @line_below()
  words = line.words().map(word => "{word.trim_chars(punctuation)}")
  var times = List<Text>(), team = ""
  for at, word in words {
    next = words.get(at + 1) else ""
    if word == "Team" { team = next }
    if word == "to" and next == "open" { times.push("{team} open") }
    if word.contains(".") {
      times.push("{team} {word}{if next == "est" or next == "estimate" { " est" } else { "" }}")
    }
  }

  times
}
