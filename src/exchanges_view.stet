// The screen that shows, for one giver at a time, which exchanges have been timed.
import extra/term_ui as ui
import extra/tui { Style }
import ./app { App }
import ./prediction
import ./sheet
import ./squad { AthleteId, Pair, Squad }

const receiver_columns = [
  ui.TableColumn { title: "Name" },
  ui.TableColumn { title: "Time in zone", width: :fixed(15), align: :right },
  ui.TableColumn { title: "Loses", width: :fixed(6), align: :right },
]

pub fn show(edit state: App) {
  roll = state.board.squad.roll()
  if roll.size < 2 {
    return ui.panel("Exchanges", height: :fill, padding: (1, 0), () => {
      ui.text("An exchange takes two. Press 1 to add athletes.")
    })
  }

  ui.row(height: :fill, () => {
    ui.panel("From", width: :percent(35), padding: (1, 0), () => givers(edit state, roll))
    giver = roll[state.athlete_row]
    ui.panel(
      "To",
      padding: (1, 0),
      () => receivers(edit state, giver, roll.filter(id => id != giver)),
    )
  })
}

fn givers(edit state: App, roll: [AthleteId]) {
  state.athlete_row = ui.list("givers", roll.size, state.athlete_row, row => {
    ui.label(state.board.squad.athlete(roll[row]).name)
  })

  if ui.is_pressed(:right, help: "receivers") or ui.is_pressed(:enter) { ui.focus("receivers") }
}

fn receivers(edit state: App, giver: AthleteId, others: [AthleteId]) {
  state.receiver_row = ui.table_list(
    "receivers",
    receiver_columns,
    others.size,
    state.receiver_row,
    (row, column) => cell(state.board.squad, Pair { giver, receiver: others[row] }, column),
  )

  if ui.is_pressed(:left, help: "givers") { ui.focus("givers") }
  if ui.is_pressed(:enter, help: "time it") {
    state.open_exchange_form(Pair { giver, receiver: others[state.receiver_row] })
  }
}

fn cell(squad: Squad, pair: Pair, column: Size) {
  receiver = squad.athlete(pair.receiver)
  if column == 0 { return ui.label(receiver.name) }
  time = squad.zone_times.get(pair) else {
    note = if column == 1 { sheet.never_practiced } else { "" }
    return ui.label(note, style: Style { color: :yellow }, align: :right)
  }

  loss = prediction.exchange_loss(squad.athlete(pair.giver), receiver, time)
  ui.label(if column == 1 { time.text() } else { sheet.signed(loss) }, align: :right)
}
