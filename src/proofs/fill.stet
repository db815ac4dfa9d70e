part of fill

// The teams that the search chooses among are just those that the rules allow.
proof fn is_same_task(meet: Board, race_at: Size, team: Size, available: [AthleteId]) {
  require race_at < meet.races.size and team < meet.races[race_at].teams.size
  require available.all_distinct(id => id)
  require every id: AthleteId { available.has(id) == can_be_picked(meet, race_at, id) }

  spec fixed = meet.races[race_at].teams[team]
  claim search.are_apart(fixed, available) and search.are_in(meet.squad, fixed, available)
  claim every other: Lineup {
    could_fill(meet, race_at, team, other) == search.completes(other, fixed, available)
  }
}

// Those who can still run at a team's turn are those who could at the start, less the runners of
// the teams before it.
proof fn next_is_filled(
  start: Board,
  before: Board,
  after: Board,
  race_at: Size,
  first: Size,
  team: Size,
) {
  require are_filled(start, before, race_at, first, team)
    and first <= team < start.races[race_at].teams.size
  require only_team_differs(before, after, race_at, team)
  require after.races[race_at].teams[team] == before.races[race_at].teams[team]
    or could_fill(before, race_at, team, after.races[race_at].teams[team])
  require every other: Lineup {
    if could_fill(before, race_at, team, other) {
      search.is_as_fast(after.squad, after.races[race_at].teams[team], other)
    }
  }

  claim are_filled(start, after, race_at, first, team + 1)

  (was, now) = (before.races[race_at], after.races[race_at])
  board.can_still_run(start, before, race_at)

  prove every id: AthleteId {
    can_be_picked(before, race_at, id) == (can_be_picked(start, race_at, id) and not was.has(id))
  }

  prove every other: Lineup {
    if could_fill(start, race_at, team, other) and shares_nobody(other, was.teams[..team]) {
      could_fill(before, race_at, team, other)
    }
  }

  prove every done in first..team { had_its_pick(start, race_at, done, now.teams) } by {
    prove now.teams[..done] == was.teams[..done]
  }
}
