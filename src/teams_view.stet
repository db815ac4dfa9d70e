// The board itself: one race's teams, with each part of their predicted times.
import extra/term_ui as ui
import extra/tui { Style }
import ./app { App }
import ./form
import ./lineup { stages }
import ./notice { Notice }
import ./prediction
import ./race { Spot, team_name }
import ./reserves_view
import ./sheet { Line }

// A heading, the stages and the total.
const team_height = stages.size + 2

// A panel's title has a corner and a space on each side.
const title_margins = 4

pub fn show(edit state: App) {
  if state.board.races.is_empty() {
    ui.panel("Teams", height: :fill, padding: (1, 0), () => {
      ui.text("There's no race yet. Press n to add one, such as Class 2 Girls.")
    })
  } else {
    ui.row(height: :fill, () => {
      ui.with_size(width: :weighted(3), (columns, _) => race_panel(edit state, columns))
      reserves_view.show(edit state)
    })

    race_keys(edit state)
  }

  if ui.is_pressed(:char('n')) { state.dialog = :form(form.for_new_race()) }
}

// Says something about whatever is selected.
pub fn hint(state: App) -> Notice {
  if state.board.races.is_empty() { return :message("") }
  if ui.has_focus("reserves") { return reserves_view.hint(state) }
  from = state.held else return :message(hand_hint(state))
  if from == state.spot() {
    return :message("Move to another leg, and press Enter. Esc cancels.")
  }

  state.preview(:swap(from, state.spot()))
}

fn hand_hint(state: App) -> Text {
  :leg(leg) = stages[state.cursor.stage_at] else return ""
  runner = state.board.squad.athlete(state.lineup().runner(leg) else return "")
  wish = if prediction.uses_other_hand(runner, leg) {
    ", but prefers the {runner.hand}"
  } else {
    ""
  }

  "{runner.name} carries the baton in the {leg.hand} hand{wish}."
}

fn enter_help(state: App) -> Str {
  if state.held is not none { return "put down" }
  if stages[state.cursor.stage_at] is :exchange(_) { return "time it" }
  if state.race().runner(state.spot()) is none { "choose" } else { "pick up" }
}

fn race_keys(edit state: App) {
  if ui.is_pressed(:char('f'), help: "fill team") { state.fill_team() }
  if ui.is_pressed(:char('F')) { state.fill_race() }
  if ui.is_pressed(:char('t'), help: "add team") { state.add_team() }
  if ui.is_pressed(:char('[')) { state.turn_to_race(-1) }
  if ui.is_pressed(:char(']')) { state.turn_to_race(1) }
  if ui.is_pressed(:char('e')) { state.open_race_form() }
  if ui.is_pressed(:char('N')) { state.open_copy_form() }
  if ui.is_pressed(:char('D')) { state.dialog = :delete_race }
}

// The word "Race" and then the end of the name give way, so that the sex and the class are whole.
fn heading(state: App, columns: Int) -> Text {
  named = "{state.cursor.race_at + 1} of {state.board.races.size}: {state.race().name}"
  suffix = state.race().category.suffix()
  whole = "Race {named}{suffix}"
  if suffix.is_empty() or tui.display_width(whole) <= columns { return whole }

  // A window that's too small is still drawn, under its cover.
  tui.truncate(named, max(columns - suffix.size, 0)) + suffix
}

fn race_panel(edit state: App, columns: Size) {
  ui.panel(heading(state, columns - title_margins), height: :fill, padding: (1, 0), () => {
    ui.control("teams", height: :fill, is_focused => {
      ui.with_size((_, rows) => visible_teams(state, rows, is_focused))
      if ui.is_pressed(:up) { state.step_cursor(-1) }
      if ui.is_pressed(:down) { state.step_cursor(1) }
      if ui.is_pressed(:page_up) { state.move_cursor(-stages.size) }
      if ui.is_pressed(:page_down) { state.move_cursor(stages.size) }
      if ui.is_pressed(:enter, help: enter_help(state)) and state.act_at_cursor() {
        ui.focus("reserves")
      }

      if ui.is_pressed(:char('r'), help: "take off") { state.send_to_reserves() }
      if ui.is_pressed(:char('d')) { state.remove_team() }
      if ui.is_pressed(:escape) { state.held = none }
      is_tab = ui.is_pressed(:tab) or ui.is_pressed(:tab, mods: :shift)
      if ui.is_pressed(:right, help: "reserves") or is_tab {
        state.held = none
        ui.focus("reserves")
      }
    })
  })
}

// Teams are shown a page at a time, so that a total is never seen without all of its parts.
fn visible_teams(state: App, rows: Size, is_focused: Bool) {
  per_page = rows / team_height
  if per_page == 0 { return }
  first = state.cursor.team - state.cursor.team % per_page
  has_room_for_gaps = rows + 1 >= per_page * (team_height + 1)
  ui.column(gap: if has_room_for_gaps { 1 } else { 0 }, () => {
    for team in first..min(first + per_page, state.race().teams.size) {
      ui.column(() => team_rows(state, team, is_focused))
    }
  })
}

fn team_rows(state: App, team: Size, is_focused: Bool) {
  // The screen is given all eight lines of that team's own sheet, in order.
  claim line_row.calls.size == 8
  claim before line_row(line, _) {
    own = sheet.sheet_for(state.board.squad, state.race().teams[team], state.race().category)
    line == if line_row.calls.size < 7 { own.lines[line_row.calls.size] } else { own.total }
  }

  teams = state.race().teams
  ui.row(() => {
    ui.label(team_name(team), style: Style { color: :green, bold: true }, width: :fill)
    if teams.size > 1 {
      ui.label("{team + 1} of {teams.size}", style: ui.theme().muted)
    }
  })

  shown = sheet.sheet_for(state.board.squad, teams[team], state.race().category)
  for stage_at, line in shown.lines { line_row(line, row_style(state, team, stage_at, is_focused)) }
  line_row(shown.total, Style { bold: true })
}

fn row_style(state: App, team: Size, stage_at: Size, is_focused: Bool) -> Style {
  is_selected = is_focused and state.cursor.team == team and state.cursor.stage_at == stage_at
  :leg(leg) = stages[stage_at] else return Style { reverse: is_selected }
  spot = Spot { team, leg }
  if state.held == spot {
    return Style { color: :cyan, bold: true, underline: true, reverse: is_selected }
  }

  // From the reserves, this marks the leg that one of them would take.
  if not is_focused and state.spot() == spot { return ui.theme().inactive_selection }
  Style { reverse: is_selected }
}

// Only the detail gives way in a narrow window, so a time and its label are always whole.
fn line_row(line: Line, style: Style) {
  claim ui.label(content: line.basis) called and ui.label(content: line.time) called
  claim if line.is_up { ui.label(content: "up") called }

  figures = Style { color: if line.is_estimate { :yellow } else { :usual } }
  ui.row(gap: 1, style: style, () => {
    ui.label(line.title, width: :fixed(10))
    ui.label(line.detail, width: :fill)
    if line.is_up { ui.label("up", width: :fit) }
    ui.label(line.basis, style: figures, align: :right, width: :fixed(8))
    ui.label(line.time, style: figures, align: :right, width: :fixed(6))
  })
}
