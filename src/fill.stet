// Fills a team's open legs. The search only proposes runners, and the board places them by the same
// rules as it does the coach's.
import ./board { Board }
import ./lineup { Leg }
import ./race { Spot }
import ./search

pub data TooFew { needed: Size, available: Size }

// It fills all of the open legs or none, since a part of a team has no time to be judged by.
pub fn fill_team(edit meet: Board, race_at: Size, team: Size) {
  require race_at < meet.races.size and team < meet.races[race_at].teams.size

  claim if fails { identical(meet, old meet) }
  claim if succeeds {
    every leg in 0..4 { meet.races[race_at].teams[team].runners[leg] is not none }
  }

  // **The coach decides.** Everyone who had a leg, in any race, still has it.
  claim keeps_every_leg(old meet, meet)

  fixed = meet.races[race_at].teams[team]
  available = meet.available(race_at)
  proposed = search.fastest(meet.squad, fixed, available)
    else fail TooFew { needed: fixed.open_legs(), available: available.size }

  for at, leg in Leg.all {
    invariant keeps_every_leg(old meet, meet)
    invariant every done in 0..at { meet.races[race_at].teams[team].runners[done] is not none }

    if fixed.runner(leg) is not none { continue }
    id = proposed.runner(leg) else panic("the search fills every leg")
    meet.place(race_at, Spot { team, leg }, id) catch _ {
      panic("the search uses each available athlete at most once")
    }
  }
}

spec fn keeps_every_leg(before: Board, after: Board) -> Bool {
  after.races.size == before.races.size and every race_at in 0..before.races.size {
    after.races[race_at].teams.size == before.races[race_at].teams.size
      and every team, earlier in before.races[race_at].teams {
        every leg in 0..4 {
          earlier.runners[leg] is none
            or after.races[race_at].teams[team].runners[leg] == earlier.runners[leg]
        }
      }
  }
}
