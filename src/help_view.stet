// The list of keys, and how a prediction is read.
import extra/term_ui as ui
import extra/tui { Style }
import ./app { App }

const keys: List<(Text, Text)> = [
  ("1 2 3", "squad, exchanges, teams"),
  ("a Enter d", "in the squad: add, edit or delete an athlete"),
  ("arrows", "move among the legs, and over to the reserves"),
  ("Enter", "on a runner: pick up, and then put down on another leg"),
  ("", "on a reserve: give them the underlined leg"),
  ("", "on a baton: enter its time through the 30 m zone"),
  ("r", "send a runner to the reserves"),
  ("s", "have a reserve sit this race out, or bring them back"),
  ("f F", "fill this team's open legs, or every team's in the race"),
  ("t d", "add or delete a team"),
  ("n e D", "add, edit or delete a race"),
  ("N", "copy this race, with its teams"),
  ("[ ]", "the race before, or the next"),
  ("c", "save a card for every team"),
  ("u q", "undo, quit. Changes are saved as you make them"),
]

pub fn show(edit state: App) {
  ui.dialog("help", "Keys", width: :fill, () => {
    for (key, action) in keys {
      ui.row(gap: 2, () => {
        ui.label(key, style: Style { bold: true }, align: :right, width: :fixed(9))
        ui.text(action, width: :fill)
      })
    }

    ui.separator()
    ui.text(
      "A leg is the runner's own 100 m time. A baton is what the pair loses (+) or gains (-) "
        + "in the zone, against both running flat out."
    )
    ui.label("Esc closes this", style: ui.theme().muted)
    if ui.is_pressed(:escape) or ui.is_pressed(:char('?')) or ui.is_pressed(:char('q')) {
      state.close_dialog()
    }
  })
}
