part of app

// What the coach can do on the screen of teams. Unless it says otherwise, each of these needs the
// board to have a race.

pub data Cursor { race_at: Size = 0, team: Size = 0, stage_at: Size = 0 }

pub fn App.race(self) -> read Race { @board.races[@cursor.race_at] }

pub fn App.lineup(self) -> Lineup { @race().teams[@cursor.team] }

// Moves by so many rows through all of the race's teams, and stops at either end.
pub fn App.move_cursor(edit self, rows: Int) {
  row = @cursor.team * stages.size + @cursor.stage_at + rows
  if 0 <= row < @race().teams.size * stages.size {
    @cursor.team = row / stages.size
    @cursor.stage_at = row % stages.size
  }
}

// The races go around in a ring.
pub fn App.turn_to_race(edit self, offset: Int) {
  @cursor = Cursor { race_at: (@cursor.race_at + offset).floor_mod(@board.races.size) }
}

pub fn App.rename_race(edit self) { @form = form.for_race(@cursor.race_at, @race().name) }

pub fn App.remove_race(edit self) {
  race_at = @cursor.race_at
  @tell("Deleted {@race().name}.")
  @change((edit next) => next.remove_race(race_at))
}

pub fn App.add_team(edit self) {
  race_at = @cursor.race_at
  @change((edit next) => next.add_team(race_at))
  @cursor = Cursor { race_at, team: @race().teams.size - 1 }
}

pub fn App.remove_team(edit self) {
  if @race().teams.size == 1 {
    return @warn("That's the race's only team. D deletes the race.")
  }

  Cursor { race_at, team, .. } = @cursor
  @tell("Deleted {team_name(team)}. Its runners are reserves.")
  @change((edit next) => next.remove_team(race_at, team))
}

// If the cursor's race or team has gone, this moves it to the last one. It needs no race.
fn App.settle_cursor(edit self) {
  if @board.races.is_empty() {
    @cursor = Cursor {}
    return
  }

  @cursor.race_at = min(@cursor.race_at, @board.races.size - 1)
  @cursor.team = min(@cursor.team, @race().teams.size - 1)
}
