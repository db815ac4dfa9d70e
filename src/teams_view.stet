// The board itself: one race's teams, with each part of their predicted times.
import extra/term_ui as ui
import extra/tui { Style }
import ./app { App }
import ./form
import ./lineup { stages }
import ./race { team_name }
import ./sheet { Line }

// A heading, the stages and the total.
const team_height = stages.size + 2

pub fn show(edit state: App) {
  if state.board.races.is_empty() {
    ui.panel("Teams", height: :fill, padding: (1, 0), () => {
      ui.text("There's no race yet. Press n to add one, such as Class 2 Girls.")
    })
  } else {
    race_panel(edit state)
    race_keys(edit state)
  }

  if ui.is_pressed(:char('n'), help: "new race") { state.form = form.for_new_race() }
}

fn race_keys(edit state: App) {
  if ui.is_pressed(:char('t'), help: "add team") { state.add_team() }
  if ui.is_pressed(:char('d'), help: "delete team") { state.remove_team() }
  if ui.is_pressed(:char('[')) { state.turn_to_race(-1) }
  if ui.is_pressed(:char(']'), help: "next race") { state.turn_to_race(1) }
  if ui.is_pressed(:char('e'), help: "rename") { state.rename_race() }
  if ui.is_pressed(:char('D'), help: "delete race") { state.remove_race() }
}

fn race_panel(edit state: App) {
  title = "Race {state.cursor.race_at + 1} of {state.board.races.size}: {state.race().name}"
  ui.panel(title, height: :fill, padding: (1, 0), () => {
    ui.control("teams", height: :fill, _ => {
      ui.with_size((_, rows) => visible_teams(state, rows))
      if ui.is_pressed(:up) { state.move_cursor(-1) }
      if ui.is_pressed(:down) { state.move_cursor(1) }
      if ui.is_pressed(:page_up) { state.move_cursor(-stages.size) }
      if ui.is_pressed(:page_down) { state.move_cursor(stages.size) }
    })
  })
}

// Teams are shown a page at a time, so that a total is never seen without all of its parts.
fn visible_teams(state: App, rows: Size) {
  per_page = rows / team_height
  if per_page == 0 { return }
  first = state.cursor.team - state.cursor.team % per_page
  has_room_for_gaps = rows + 1 >= per_page * (team_height + 1)
  ui.column(gap: if has_room_for_gaps { 1 } else { 0 }, () => {
    for team in first..min(first + per_page, state.race().teams.size) {
      ui.column(() => team_rows(state, team))
    }
  })
}

fn team_rows(state: App, team: Size) {
  teams = state.race().teams
  ui.row(() => {
    ui.label(team_name(team), style: Style { color: :green, bold: true }, width: :fill)
    if teams.size > 1 {
      ui.label("{team + 1} of {teams.size}", style: ui.theme().muted)
    }
  })

  shown = sheet.sheet_for(state.board.squad, teams[team])
  for stage_at, line in shown.lines {
    is_selected = state.cursor.team == team and state.cursor.stage_at == stage_at
    line_row(line, if is_selected { ui.theme().selection } else { Style {} })
  }

  line_row(shown.total, Style { bold: true })
}

// Only the detail gives way in a narrow window, so a time and its label are always whole.
fn line_row(line: Line, style: Style) {
  figures = Style { color: if line.is_estimate { :yellow } else { :usual } }
  ui.row(gap: 1, style: style, () => {
    ui.label(line.title, width: :fixed(10))
    ui.label(line.detail, width: :fill)
    ui.label(line.basis, style: figures, align: :right, width: :fixed(8))
    ui.label(line.time, style: figures, align: :right, width: :fixed(6))
  })
}
