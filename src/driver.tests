// Runs the view with no terminal, for the tests of each screen.
import extra/term_ui as ui
import extra/tui
import ./app { App }
import ./board { Board }
import ./view

pub const up = "\x1b[A"
pub const down = "\x1b[B"
pub const right = "\x1b[C"
pub const left = "\x1b[D"
pub const page_down = "\x1b[6~"
pub const escape = "\x1b"
pub const clear_field = "\x15"
pub const save_form = "\x13"

pub data Driver { state: App, session: ui.Session }

pub fn Driver.new(take state: App = App {}, size: (Int, Int) = (80, 24)) -> Driver {
  Driver { state, session: ui.Session.new(size) }
}

pub fn Driver.at_teams(take meet: Board, size: (Int, Int) = (80, 24)) -> Driver {
  Driver.new(App { board: meet, screen: :teams }, size)
}

pub fn Driver.frame(edit self) -> tui.Frame {
  @session.render((edit provider) => with ui.View = edit provider { _ = view.show(edit @state) })
}

// Types the keys, and returns the screen with each run of spaces made into one.
pub fn Driver.press(edit self, keys: Str) -> Text {
  @session.send_keys(keys)
  @frame().text().lines().map(line => line.words().list().join(" ")).join("\n")
}
