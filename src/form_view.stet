// The dialog that shows a form, and takes what's typed in it.
import extra/term_ui as ui
import extra/tui { Style }
import ./app { App }
import ./form { Form }

pub fn show(edit state: App, title: Str) {
  ui.dialog("form", title, width: :fill, () => {
    is_finished = edit state.dialog is some(:form(open)) and form_fields(edit open)
    if ui.is_pressed(:char('s'), mods: :ctrl) or is_finished {
      match state.submit_form() {
        :field(field) => ui.focus(field.name)
        :teams => ui.focus("teams")
        :as_before => {}
      }
    }

    if ui.is_pressed(:escape) { state.close_dialog() }
  })
}

// Returns true when Enter is pressed in the last field.
fn form_fields(edit open: Form) -> Bool {
  fields = open.typed.keys()
  ui.intercept_keys(event => {
    if is_for_field(event)
        and fields.first_where(field => ui.has_focus(field.name)) is some(field) {
      open.touch(field, is_typing: event is :paste(_) | :key(:char(_), :plain | :shift))
    }

    false
  })

  var is_finished = false
  for index, field in fields {
    ui.row(gap: 1, () => {
      ui.label(field.title, style: Style { bold: true }, align: :right, width: :fixed(13))
      if ui.text_input(field.name, edit open.typed[field], placeholder: field.hint) {
        if fields.get(index + 1) is some(next) { ui.focus(next.name) } else { is_finished = true }
      }
    })
  }

  ui.text(open.problem?.message else " ", style: ui.theme().error)
  ui.label("Enter next, then save   Ctrl-S save   Esc cancel", style: ui.theme().muted)
  is_finished
}

// Whether a field would edit its text or move its cursor for this. That has to be known before the
// field gets the event, so that its old value can be cleared first, and a field can't be asked. But
// it takes the keys that an Editor does, so a spare one is asked, and no list of them is kept here.
fn is_for_field(event: tui.Event) -> Bool {
  // A field has one line and no history, so it passes on an Editor's keys for those.
  if event is :key(:enter | :up | :down, _) | :key(:char('j' | 'n' | 'p'), :ctrl) { return false }
  var spare = tui.Editor.new([])
  spare.handle_event(event)
}
