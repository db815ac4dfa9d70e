// The ways to move an athlete within a race, and what each does to the predicted times.
import ./board { Board, can_run, only_runners_differ }
import ./figures { team_figure }
import ./lineup { Leg, Lineup }
import ./prediction { Total, predict }
import ./race { Race, Spot }
import ./squad { AthleteId, Squad }

pub type Move = from_reserves(AthleteId, Spot) | to_reserves(Spot) | swap(Spot, Spot)

pub fn Move.apply(self, edit meet: Board, race_at: Size) {
  claim succeeds == is_allowed(self, old meet, race_at)
  claim if fails { identical(meet, old meet) } else { is_made(self, old meet, meet, race_at) }

  match self {
    :from_reserves(id, spot) => meet.place(race_at, spot, id)
    :to_reserves(spot) => meet.open_leg(race_at, spot)
    :swap(one, other) => meet.swap(race_at, one, other)
  }
}

pub spec fn is_allowed(move: Move, meet: Board, race_at: Size) -> Bool {
  if move is :from_reserves(id, _) { can_run(meet, race_at, id) } else { true }
}

// **A move changes only the legs that it names.** It keeps all that the coach has entered.
pub spec fn is_made(move: Move, before: Board, after: Board, race_at: Size) -> Bool {
  race_at < before.races.size
    and only_runners_differ(before, after, race_at)
    and after.races[race_at].teams == teams_after(move, before.races[race_at])
}

pub spec fn teams_after(move: Move, before: Race) -> [Lineup] {
  range_list(0, before.teams.size).map(team => Lineup {
    runners: [
      runner_after(move, before, team, :first),
      runner_after(move, before, team, :second),
      runner_after(move, before, team, :third),
      runner_after(move, before, team, :fourth),
    ],
  })
}

spec fn runner_after(move: Move, before: Race, team: Int, leg: Leg) -> AthleteId? {
  match move {
    :from_reserves(id, to) if to.team == team and to.leg == leg => id
    :to_reserves(from) if from.team == team and from.leg == leg => none
    :swap(one, other) if one.team == team and one.leg == leg =>
      runner_at(before, other.team, other.leg)
    :swap(one, other) if other.team == team and other.leg == leg =>
      runner_at(before, one.team, one.leg)
    else => runner_at(before, team, leg)
  }
}

spec fn runner_at(race: Race, team: Int, leg: Leg) -> AthleteId? {
  (try race.teams.get(team)).runner(leg)
}

// A team's time before and after its runners changed. It has none while a leg is open.
pub data Change { team: Size, before: Total?, after: Total? }

// Returns a change for each team whose runners differ, unless it has no time before or after. The
// race has to have the same number of teams on both boards.
pub fn effect(before: Board, after: Board, race_at: Size) -> List<Change> {
  claim if only_runners_differ(before, after, race_at) {
    is_effect(result, before.squad, before.races[race_at].teams, after.races[race_at].teams)
  }

  var changes = List<Change>()
  for team, lineup in after.races[race_at].teams {
    earlier = before.races[race_at].teams[team]
    if lineup == earlier { continue }
    was = predict(before.squad, earlier).total
    now = predict(after.squad, lineup).total
    if was is none and now is none { continue }
    changes.push(Change { team, before: was, after: now })
  }

  changes
}

// **Which teams and times.** There's a change for just those teams that differ and have a time
// before or after. They're in order, each with its own time and label from before and after.
pub spec fn is_effect(changes: [Change], squad: Squad, before: [Lineup], after: [Lineup]) -> Bool {
  before.size == after.size
    and (every change in changes {
      change.team < after.size
        and after[change.team] != before[change.team]
        and change.before?.figure() == team_figure(squad, before[change.team])
        and change.after?.figure() == team_figure(squad, after[change.team])
        and (change.before is not none or change.after is not none)
    })
    and (every at in 1..changes.size { changes[at - 1].team < changes[at].team })
    and every at, lineup in after {
      lineup == before[at]
        or (before[at].runners.has(none) and lineup.runners.has(none))
        or any change in changes { change.team == at }
    }
}

pub spec fn is_effect_of(changes: [Change], move: Move, meet: Board, race_at: Size) -> Bool {
  meet.races.get(race_at) is some(race)
    and is_effect(changes, meet.squad, race.teams, teams_after(move, race))
}
