// The ways to move an athlete within a race, and what each does to the predicted times.
import ./board { Board, can_run, only_runners_differ }
import ./lineup { Leg }
import ./prediction { Total, predict }
import ./race { Race, Spot }
import ./squad { AthleteId }

pub type Move = from_reserves(AthleteId, Spot) | to_reserves(Spot) | swap(Spot, Spot)

pub fn Move.apply(self, edit meet: Board, race_at: Size) {
  claim succeeds == is_allowed(self, old meet, race_at)
  claim if fails { identical(meet, old meet) } else { is_made(self, old meet, meet, race_at) }

  match self {
    :from_reserves(id, spot) => meet.place(race_at, spot, id)
    :to_reserves(spot) => meet.open_leg(race_at, spot)
    :swap(one, other) => meet.swap(race_at, one, other)
  }
}

pub spec fn is_allowed(move: Move, meet: Board, race_at: Size) -> Bool {
  if move is :from_reserves(id, _) { can_run(meet, race_at, id) } else { true }
}

// **A move changes only the legs that it names.** It keeps all that the coach has entered.
pub spec fn is_made(move: Move, before: Board, after: Board, race_at: Size) -> Bool {
  race_at < before.races.size
    and only_runners_differ(before, after, race_at)
    and every team in 0..before.races[race_at].teams.size {
      every leg: Leg {
        after.races[race_at].teams[team].runner(leg)
          == runner_after(move, before.races[race_at], Spot { team, leg })
      }
    }
}

spec fn runner_after(move: Move, before: Race, spot: Spot) -> AthleteId? {
  match move {
    :from_reserves(id, to) if spot == to => id
    :to_reserves(from) if spot == from => none
    :swap(one, other) if spot == one => runner_at(before, other)
    :swap(one, other) if spot == other => runner_at(before, one)
    else => runner_at(before, spot)
  }
}

spec fn runner_at(entered: Race, spot: Spot) -> AthleteId? {
  (try entered.teams.get(spot.team)).runner(spot.leg)
}

// A team's time before and after its runners changed. It had none if a leg was open.
pub data Change { team: Size, before: Total?, after: Total }

// Returns a change for each complete team whose runners differ. The race has to have the same
// number of teams on both boards.
pub fn effect(before: Board, after: Board, race_at: Size) -> List<Change> {
  var changes = List<Change>()
  for team, runners in after.races[race_at].teams {
    earlier = before.races[race_at].teams[team]
    if runners == earlier { continue }
    total = predict(after.squad, runners).total else continue
    changes.push(Change { team, before: predict(before.squad, earlier).total, after: total })
  }

  changes
}
