// The question that D asks before it deletes the race at the cursor.
import extra/term_ui as ui
import ./app { App }

pub fn show(edit state: App) {
  ui.dialog("delete", "Delete race", width: :fill, () => {
    // A very long name is cut, so that the line below it stays in the window.
    ui.column(height: :at_most(6), () => ui.text("Delete {state.race().name}?"))
    ui.label("Press y to delete it, or any other key to keep it.")
    if ui.is_pressed(:char('y')) {
      state.close_dialog()
      state.remove_race()
    }

    ui.on_event(event => {
      // These are left to the terminal, which quits, suspends or redraws.
      if event is :key(:char('c' | 'z' | 'l'), :ctrl) { return false }
      state.close_dialog()
      true
    })
  })
}
