// The screen on which athletes are entered.
import extra/term_ui as ui
import ./app { App }
import ./board { Board }
import ./form
import ./squad { AthleteId }

const columns = [
  ui.TableColumn { title: "Name" },
  ui.TableColumn { title: "Straight", width: :fixed(8), align: :right },
  ui.TableColumn { title: "Bend", width: :fixed(5), align: :right },
  ui.TableColumn { title: "Start", width: :fixed(5), align: :right },
  ui.TableColumn { title: "Hand", width: :fixed(6), align: :right },
  ui.TableColumn { title: "Events", width: :fixed("999 of 999".size), align: :right },
  ui.TableColumn { title: "Sex", width: :fixed(4), align: :right },
  ui.TableColumn { title: "Class", width: :fixed(5), align: :right },
]

pub fn show(edit state: App) {
  roll = state.board.squad.roll()
  ui.panel("Squad", height: :fill, padding: (1, 0), () => {
    if roll.is_empty() {
      return ui.text("Nobody is here yet. Press a to add an athlete.")
    }

    state.athlete_row = ui.table_list(
      "squad",
      columns,
      roll.size,
      state.athlete_row,
      (row, column) => {
        ui.label(cell(state.board, roll[row], column), align: columns[column].align)
      },
    )
  })

  if ui.is_pressed(:char('a'), help: "add") { state.dialog = :form(form.for_new_athlete()) }
  if ui.is_pressed(:enter, help: "edit") { state.open_athlete_form() }
  if ui.is_pressed(:char('d'), help: "delete") { state.remove_athlete() }
}

fn cell(meet: Board, id: AthleteId, column: Size) -> Text {
  runner = meet.squad.athlete(id)
  match column {
    0 => runner.name
    1 => runner.straight.text()
    2 => runner.bend?.text() else "-"
    3 => runner.start?.text() else "-"
    4 => runner.hand.name
    5 => "{meet.events(id)} of {runner.event_limit}"
    6 => runner.sex?.name else "-"
    else => if runner.class is some(class) { "{class}" } else { "-" }
  }
}
