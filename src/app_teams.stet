part of app

// What the coach can do on the screen of teams. Unless it says otherwise, each of these needs the
// board to have a race.

pub data Cursor { race_at: Size = 0, team: Size = 0, stage_at: Size = 0 }

pub fn App.race(self) -> read Race { @board.races[@cursor.race_at] }

pub fn App.lineup(self) -> Lineup { @race().teams[@cursor.team] }

// Returns the leg at the cursor, or at an exchange the leg that leads into it.
pub fn App.spot(self) -> Spot {
  Spot { team: @cursor.team, leg: Leg.all[@cursor.stage_at / 2] }
}

// A runner can be put down only on a leg, so while one is held this skips the exchanges.
pub fn App.step_cursor(edit self, direction: Int) {
  @move_cursor(direction)
  if @held is not none and stages[@cursor.stage_at] is :exchange(_) { @move_cursor(direction) }
}

// Moves by so many rows through all of the race's teams, and stops at either end.
pub fn App.move_cursor(edit self, rows: Int) {
  row = @cursor.team * stages.size + @cursor.stage_at + rows
  if 0 <= row < @race().teams.size * stages.size {
    @cursor.team = row / stages.size
    @cursor.stage_at = row % stages.size
  }
}

// The races go around in a ring.
pub fn App.turn_to_race(edit self, offset: Int) {
  @held = none
  @cursor = Cursor { race_at: (@cursor.race_at + offset).floor_mod(@board.races.size) }
}

// Picks a runner up or puts one down, or asks for an exchange's time. Returns true if the leg is
// open, and so the next thing to choose is a reserve.
pub fn App.act_at_cursor(edit self) -> Bool {
  if @held is some(from) {
    _ = @make_move(:swap(from, @spot()))
  } else if stages[@cursor.stage_at] is :exchange(zone) {
    if @lineup().pair(zone) is some(pair) {
      @open_exchange_form(pair)
    } else {
      @warn("Put a runner on each side of this exchange first.")
    }
  } else if @race().runner(@spot()) is none {
    return true
  } else {
    @held = @spot()
  }

  false
}

pub fn App.send_to_reserves(edit self) {
  if @held is none and stages[@cursor.stage_at] is :exchange(_) { return }
  _ = @make_move(:to_reserves(@held else @spot()))
}

// Returns false if the move is refused.
pub fn App.make_move(edit self, move: Move) -> Bool {
  claim result == moves.is_allowed(move, old @board, old @cursor.race_at)
  claim if result {
    moves.is_made(move, old @board, @board, old @cursor.race_at)
  } else {
    identical(@board, old @board)
  }

  claim if result {
    @notice is some(:moved(changes))
      and moves.is_effect_of(changes, move, old @board, old @cursor.race_at)
  }

  race_at = @cursor.race_at
  before = copy @board
  @change((edit next) => move.apply(edit next, race_at)) catch refused {
    @warn(refusal.of_move(refused))
    return false
  }

  @notice = :moved(moves.effect(before, @board, race_at))
  true
}

// Says what the move would do, without making it.
pub fn App.preview(self, move: Move) -> Notice {
  // **A preview comes true.** It has the teams and times that `make_move` would report.
  claim if result is :preview(_, changes) {
    moves.is_effect_of(changes, move, @board, @cursor.race_at)
  }

  // Any move that would give the cursor's leg a runner has one.
  claim (result is :preview(_, _))
    == (moves.is_allowed(move, @board, @cursor.race_at)
      and moves.teams_after(move, @race())[@cursor.team].runner(@spot().leg) is not none)

  race_at = @cursor.race_at
  var after = copy @board
  move.apply(edit after, race_at) catch refused { return :message(refusal.of_move(refused)) }
  id = after.races[race_at].runner(@spot()) else return :message("")

  // The name comes last, since it's the end that gives way in a narrow window.
  placing = "Leg {@spot().leg.number} {after.squad.athlete(id).name}"
  :preview(placing, moves.effect(@board, after, race_at))
}

pub fn App.fill_team(edit self) {
  spec at = old @cursor
  claim fill.are_filled(old @board, @board, at.race_at, at.team, at.team + 1)

  if @lineup().open_legs() == 0 { return @tell("{team_name(@cursor.team)} has no open legs.") }
  @fill_teams(@cursor.team, @cursor.team + 1)
}

// Each team has its pick before the next, so Team A is as fast as it can be.
pub fn App.fill_race(edit self) {
  claim fill.are_filled(old @board, @board, old @cursor.race_at, 0, (old self).race().teams.size)

  if @race().teams.all(lineup => lineup.open_legs() == 0) {
    return @tell("This race has no open legs.")
  }

  @fill_teams(0, @race().teams.size)
}

fn App.fill_teams(edit self, first: Size, end: Size) {
  spec at = old @cursor.race_at
  claim fill.are_filled(old @board, @board, at, first, end)
  claim if @notice is some(:filled(changes, _)) {
    moves.is_effect(changes, @board.squad, (old @board).races[at].teams, @board.races[at].teams)
  } else {
    identical(@board, old @board)
  }

  race_at = @cursor.race_at
  before = copy @board
  var short: fill.Shortage? = none
  @change((edit next) => short = fill.fill_teams(edit next, race_at, first, end))
  changes = moves.effect(before, @board, race_at)
  @notice = if changes.is_empty() and short is some(found) {
    :unfilled(found)
  } else {
    :filled(changes, short)
  }
}

pub fn App.toggle_sitting_out(edit self, id: AthleteId) {
  race_at = @cursor.race_at
  is_out = not @race().sitting_out.has(id)
  @change((edit next) => next.set_sitting_out(race_at, id, is_out)) catch refused {
    @warn(refusal.of_move(refused))
  }
}

pub fn App.open_race_form(edit self) {
  @dialog = :form(form.for_race(@cursor.race_at, @race().name, @race().category))
}

pub fn App.open_copy_form(edit self) {
  @dialog = :form(form.for_race_copy(@cursor.race_at, @race().name, @race().category))
}

pub fn App.remove_race(edit self) {
  spec at = old @cursor.race_at
  claim identical(@board.squad, old @board.squad)
  claim identical(@board.races[..], (old @board).races[..at] + (old @board).races[at + 1..])

  race_at = @cursor.race_at
  @tell("Deleted {@race().name}. Press u to undo.")
  @change((edit next) => next.remove_race(race_at))
}

pub fn App.add_team(edit self) {
  race_at = @cursor.race_at
  @change((edit next) => next.add_team(race_at))
  @cursor = Cursor { race_at, team: @race().teams.size - 1 }
}

pub fn App.remove_team(edit self) {
  spec at = old @cursor
  claim identical(@board.squad, old @board.squad) and @board.races.size == old @board.races.size
  claim every each, was in old @board.races {
    @board.races[each].teams
      == if each == at.race_at and was.teams.size > 1 {
        was.teams[..at.team] + was.teams[at.team + 1..]
      } else {
        was.teams[..]
      }
  }

  if @race().teams.size == 1 {
    return @warn("That's the race's only team. D deletes the race.")
  }

  Cursor { race_at, team, .. } = @cursor
  @tell("Deleted {team_name(team)}. Its runners are reserves.")
  @change((edit next) => next.remove_team(race_at, team))
}

// If the cursor's race or team has gone, this moves it to the last one. It needs no race.
fn App.settle_cursor(edit self) {
  if @board.races.is_empty() {
    @cursor = Cursor {}
    return
  }

  @cursor.race_at = min(@cursor.race_at, @board.races.size - 1)
  @cursor.team = min(@cursor.team, @race().teams.size - 1)
}
