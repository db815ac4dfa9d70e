part of board

// The terms in which claims speak of a board. Only claims use these, and they're written apart from
// the code that they check, so that one slip can't change both.

spec fn runners_are_in(race: Race, squad: Squad) -> Bool {
  every id: AthleteId {
    if race.has(id) or race.sitting_out.has(id) { squad.athletes.has(id) }
  }
}

// Only the runners of one race differ. The athletes, their times, the exchanges, who sits out and
// the other races are as they were.
pub spec fn only_runners_differ(before: Board, after: Board, race_at: Size) -> Bool {
  identical(after.squad, before.squad)
    and after.races.size == before.races.size
    and every at, was in before.races {
      now = after.races[at]
      now.name == was.name
        and now.category == was.category
        and identical(now.sitting_out, was.sitting_out)
        and now.teams.size == was.teams.size
        and (at == race_at or now.teams == was.teams)
    }
}

pub spec fn only_team_differs(before: Board, after: Board, race_at: Size, team: Size) -> Bool {
  race_at < before.races.size
    and only_runners_differ(before, after, race_at)
    and every other, lineup in before.races[race_at].teams {
      other == team or after.races[race_at].teams[other] == lineup
    }
}

// **Nobody else is touched.** The others' times and limits, and the exchanges among them, are as
// they were.
spec fn only_athlete_differs(before: Squad, after: Squad, id: AthleteId) -> Bool {
  (every other: AthleteId {
    other == id or after.athletes.get(other) == before.athletes.get(other)
  })
    and every pair: Pair {
      pair.giver == id
        or pair.receiver == id
        or after.zone_times.get(pair) == before.zone_times.get(pair)
    }
}

// **A copy adds one race and changes nothing else.** It has the original's teams and who sits out.
spec fn is_copied(before: Board, after: Board, race_at: Size, name: Str, wanted: Category) -> Bool {
  original = before.races.get(race_at) else return false
  added = after.races.get(race_at + 1) else return false
  identical(after.squad, before.squad)
    and identical(after.races[..race_at + 1], before.races[..race_at + 1])
    and identical(after.races[race_at + 2..], before.races[race_at + 1..])
    and added.name == name
    and added.category == wanted
    and added.teams == original.teams
    and identical(added.sitting_out, original.sitting_out)
}

spec fn is_listed(meet: Board, race_at: Size, id: AthleteId) -> Bool {
  runner = meet.squad.athletes.get(id) else return false
  race = meet.races.get(race_at) else return false
  is_eligible(runner, race.category) and not race.has(id)
}

// Whether the rules let this athlete be given a leg in the race.
pub spec fn can_run(meet: Board, race_at: Size, id: AthleteId) -> Bool {
  runner = meet.squad.athletes.get(id) else return false
  race = meet.races.get(race_at) else return false
  not race.has(id)
    and is_eligible(runner, race.category)
    and not race.sitting_out.has(id)
    and runner.other_events + meet.races.count(each => each.has(id)) < runner.event_limit
    and every each in meet.races {
      not (each.has(id) and are_two_classes(each.category, race.category))
    }
}

pub spec fn would_run_up(meet: Board, race_at: Size, id: AthleteId) -> Bool {
  runner = meet.squad.athletes.get(id) else return false
  race = meet.races.get(race_at) else return false
  is_running_up(runner, race.category)
}

// Whether a fill may use this athlete. Running up is for the coach to decide.
pub spec fn can_be_picked(meet: Board, race_at: Size, id: AthleteId) -> Bool {
  can_run(meet, race_at, id) and not would_run_up(meet, race_at, id)
}

pub spec fn able_reserves(meet: Board, race_at: Size) -> Int {
  meet.squad.athletes.keys().count(id => can_be_picked(meet, race_at, id))
}

pub spec fn able_to_run_up(meet: Board, race_at: Size) -> Int {
  meet.squad.athletes.keys()
    .count(id => can_run(meet, race_at, id) and would_run_up(meet, race_at, id))
}

// For someone who had no leg in the race, a change of its runners matters only if it gives them
// one.
pub proof fn can_still_run(before: Board, after: Board, race_at: Size) {
  require race_at < before.races.size and only_runners_differ(before, after, race_at)

  claim every id: AthleteId {
    before.races[race_at].has(id)
      or can_run(after, race_at, id)
        == (can_run(before, race_at, id) and not after.races[race_at].has(id))
  }

  claim every id: AthleteId {
    would_run_up(after, race_at, id) == would_run_up(before, race_at, id)
  }
}
