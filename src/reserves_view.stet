// The athletes who have no leg in the race, beside its teams.
import extra/term_ui as ui
import extra/tui { Style }
import ./app { App }
import ./figures
import ./lineup { Leg }
import ./notice { Notice }
import ./prediction
import ./refusal
import ./squad { AthleteId, Squad }

pub fn show(edit state: App) {
  reserves = state.board.reserves(state.cursor.race_at)
  leg = state.spot().leg
  ui.panel("Reserves, for the {leg.run}", width: :weighted(2), padding: (1, 0), () => {
    state.reserve_row = ui.list("reserves", reserves.size, state.reserve_row, row => {
      reserve_row(state, reserves[row])
    })

    left_out_note(state.board.left_out_for_blanks(state.cursor.race_at))
    if ui.is_pressed(:left, help: "teams") or ui.is_pressed(:escape) { ui.focus("teams") }
    selected = reserves.get(state.reserve_row) else return
    if ui.is_pressed(:enter, help: "put on leg {leg.number}") {
      if state.make_move(:from_reserves(selected, state.spot())) { ui.focus("teams") }
    }

    if ui.is_pressed(:char('s'), help: "sit out or not") { state.toggle_sitting_out(selected) }
  })
}

// Says what Enter would do.
pub fn hint(state: App) -> Notice {
  selected = state.board.reserves(state.cursor.race_at).get(state.reserve_row)
    else return :message("This race has no reserves.")
  state.preview(:from_reserves(selected, state.spot()))
}

fn left_out_note(count: Size) {
  if count == 0 { return }
  athletes = count.with_noun("athlete", "athletes")
  ui.text("{athletes} left out for a blank sex or class", style: Style { color: :yellow })
}

// Only the name gives way in a narrow window.
fn reserve_row(state: App, id: AthleteId) {
  runner = state.board.squad.athlete(id)
  obstacle = state.board.obstacle(state.cursor.race_at, id)
  note = match obstacle {
    none => time_for_leg(state.board.squad, id, state.spot().leg)
    some(found) => refusal.reserve_note(found)
  }

  ui.row(gap: 1, style: Style { dim: obstacle is not none }, () => {
    ui.label(runner.name, width: :fill)
    if state.board.is_up(state.cursor.race_at, id) { ui.label("up", width: :fit) }
    ui.label(note, align: :right, width: :fit)
  })
}

fn time_for_leg(squad: Squad, id: AthleteId, leg: Leg) -> Text {
  spec figure = figures.leg_figure(squad, id, Int(leg))
  claim result
    == (if figure.is_estimate { "est " } else { "" }) + fixed_point_text(figure.hundredths, 2)

  part = prediction.run_part(squad.athlete(id), leg.run)
  "{if part.basis == :estimate { "est " } else { "" }}{part.time}"
}
