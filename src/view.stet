// What every screen has, and the dialogs that open above it.
import extra/term_ui as ui
import extra/tui { Style }
import ./app { App, Screen }
import ./board
import ./delete_view
import ./exchanges_view
import ./form_view
import ./help_view
import ./notice { Notice }
import ./squad_view
import ./teams_view

// In less room than this, a team's parts and their labels would be cut off.
const min_columns = 72
const min_rows = 15

// What the coach has asked for that needs a file, and so is left to the caller.
pub type Request = save_cards

// This runs again after every key or timer, so the state is changed only inside handlers.
// `save_problem` is why the board isn't saved, if its last save failed.
pub fn show(edit state: App, save_problem: Text?) -> Request? {
  // **Confirmed.** On any screen, it takes a press of y to delete a race.
  claim before board.Board.remove_race(_, _) {
    last ui.is_pressed(key, mods, _) returned true and key == :char('y') and mods == :plain
  }

  var request: Request? = none
  ui.with_size((columns, rows) => {
    is_small = columns < min_columns or rows < min_rows
    ui.intercept_keys(_ => {
      if not is_small { state.notice = none }
      false
    })

    request = whole_screen(edit state, save_problem, columns)
    if is_small {
      small_window_cover(can_quit: state.dialog is not some(:form(_)))
    }
  })

  request
}

// The screen is still drawn under this, since a widget that isn't drawn forgets its cursor.
fn small_window_cover(can_quit: Bool) {
  // The dialog takes the keys. The overlay has the words, since it needs no room for a border.
  ui.dialog("small window", "", () => {
    if can_quit and ui.is_pressed(:char('q')) { ui.quit() }
  })

  ui.overlay(:top_left, width: :fill, height: :fill, () => {
    offer = if can_quit { ", or press q to quit" } else { "" }
    ui.text("Make the window at least {min_columns} by {min_rows}{offer}.")
  })
}

fn whole_screen(edit state: App, save_problem: Text?, columns: Size) -> Request? {
  title_bar(edit state, has_failed_save: save_problem is not none)
  ui.component(state.screen.name, () => match state.screen {
    :squad => squad_view.show(edit state)
    :exchanges => exchanges_view.show(edit state)
    :teams => teams_view.show(edit state)
  })

  notice_line(current_notice(state, save_problem), columns)
  if ui.is_pressed(:char('u')) { state.undo() }
  wants_cards = ui.is_pressed(:char('c'))
  if ui.is_pressed(:char('?')) { state.dialog = :help }
  if ui.is_pressed(:char('q')) { ui.quit() }
  key_lines(state)

  // A dialog is as wide as the window, so that its edge can't fall inside a time or its label.
  match state.dialog {
    some(:form(open)) => form_view.show(edit state, open.title)
    some(:help) => help_view.show(edit state)
    some(:delete_race) => delete_view.show(edit state)
    none => {}
  }

  if wants_cards { :save_cards } else { none }
}

fn title_bar(edit state: App, has_failed_save: Bool) {
  ui.row(gap: 3, () => {
    ui.label(" Relay Legs", style: Style { color: :green, bold: true })
    for screen in Screen.all {
      is_open = screen == state.screen
      style = Style { bold: is_open, underline: is_open, dim: not is_open }
      ui.label("{screen.key} {screen.title}", style: style)
      if ui.is_pressed(:char(screen.key)) { state.open(screen) }
    }

    if has_failed_save {
      ui.label(" NOT SAVED ", style: Style { color: :red, bold: true, reverse: true })
    }
  })
}

fn notice_line(shown: Notice, columns: Size) {
  style = if shown.is_warning() { ui.theme().error } else { Style {} }
  ui.label(shown.text(columns), style: style)
}

fn current_notice(state: App, save_problem: Text?) -> Notice {
  // A move among teams that have no time, before or after, has nothing to report.
  if state.notice is some(latest) and latest != :moved([]) { return latest }
  hint = if state.screen == :teams { teams_view.hint(state) } else { Notice.message("") }

  // A failed save doesn't hide a preview, since the title bar still says NOT SAVED.
  if hint is :preview(_, _) { return hint }
  if save_problem is some(problem) { :warning(problem) } else { hint }
}

// The first line changes with what's selected. The height doesn't, or the teams would jump about.
fn key_lines(state: App) {
  ui.column(height: :fixed(1), () => ui.key_help())

  // In a form these keys are just typed, and at a question they just close it.
  if state.dialog is some(:form(_) | :delete_race) { return ui.label(" ") }
  var keys: List<(Str, Str)> = [
    ("?", "all keys"),
    ("q", "quit"),
    ("u", "undo"),
    ("c", "save cards"),
  ]
  if state.screen == :teams { keys.append([("n", "new race"), ("[ ]", "other races")]) }
  ui.row(
    gap: 2,
    () => for (key, action) in keys {
      ui.row(gap: 1, () => {
        ui.label(key)
        ui.label(action, style: ui.theme().muted)
      })
    },
  )
}
