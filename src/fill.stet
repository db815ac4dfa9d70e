// Fills a team's open legs. The search only proposes runners, and the board places them by the same
// rules as it does the coach's.
part proofs/fill

import ./board {
  Board, able_reserves, able_to_run_up, can_be_picked, can_run, only_runners_differ,
  only_team_differs,
}
import ./lineup { Leg, Lineup }
import ./race { Spot }
import ./search
import ./squad { AthleteId }

pub data TooFew {}
pub data Shortage { team: Size, needed: Size, available: Size, could_run_up: Size }

// Fills the teams from `first` up to `end`, in turn. One that can't be completed is left as it is,
// and the first such team is returned.
pub fn fill_teams(edit meet: Board, race_at: Size, first: Size, end: Size) -> Shortage? {
  require race_at < meet.races.size and first <= end <= meet.races[race_at].teams.size

  claim are_filled(old meet, meet, race_at, first, end)
  claim result?.team
    == range_list(first, end).first_where(team => meet.races[race_at].teams[team].runners.has(none))

  // The counts are those of the board that the coach is left with.
  claim if result is some(short) {
    short.needed == meet.races[race_at].teams[short.team].open_legs()
      and short.available == able_reserves(meet, race_at)
      and short.could_run_up == able_to_run_up(meet, race_at)
  }

  var first_short: Size? = none
  for team in first..end {
    invariant are_filled(old meet, meet, race_at, first, team)
    invariant first_short == range_list(first, team)
      .first_where(done => meet.races[race_at].teams[done].runners.has(none))

    spec earlier = meet
    fill_team(edit meet, race_at, team) catch TooFew(_) {
      if first_short is none { first_short = team }
    }

    proof next_is_filled(old meet, earlier, meet, race_at, first, team)
  }

  team = try first_short
  needed = meet.races[race_at].teams[team].open_legs()
  Shortage {
    team,
    needed,
    available: meet.available(race_at).size,
    could_run_up: meet.could_run_up(race_at),
  }
}

// Each team from `first` up to `end` has had its pick, and nothing else has changed.
pub spec fn are_filled(before: Board, after: Board, race_at: Size, first: Int, end: Int) -> Bool {
  race_at < before.races.size
    and only_runners_differ(before, after, race_at)
    and runs_nobody_up(before, after, race_at)
    and every team, lineup in after.races[race_at].teams {
      if first <= team < end {
        had_its_pick(before, race_at, team, after.races[race_at].teams)
      } else {
        lineup == before.races[race_at].teams[team]
      }
    }
}

// **Nobody is run up.** Whoever is new to the race is of its own class, if it has one.
spec fn runs_nobody_up(before: Board, after: Board, race_at: Size) -> Bool {
  was = before.races.get(race_at) else return false
  now = after.races.get(race_at) else return false
  every id, runner in before.squad.athletes {
    was.category.class is none
      or runner.class == was.category.class
      or was.has(id)
      or not now.has(id)
  }
}

// **Each in turn.** The team is as it was or is filled by the rules. If it could be completed
// without the runners of the teams before it, then it's complete, and no such way is faster.
spec fn had_its_pick(before: Board, race_at: Size, team: Int, teams: [Lineup]) -> Bool {
  opaque
  lineup = teams.get(team) else return false
  (before.races.get(race_at)?.teams.get(team) == lineup
      or could_fill(before, race_at, team, lineup))
    and every other: Lineup {
      if could_fill(before, race_at, team, other) and shares_nobody(other, teams[..team]) {
        search.is_as_fast(before.squad, lineup, other)
      }
    }
}

spec fn shares_nobody(lineup: Lineup, teams: [Lineup]) -> Bool {
  every other in teams {
    every leg in 0..4 {
      every other_leg in 0..4 { lineup.runners[leg] != other.runners[other_leg] }
    }
  }
}

// It fills all of the open legs or none, since a part of a team has no time to be judged by.
pub fn fill_team(edit meet: Board, race_at: Size, team: Size) {
  require race_at < meet.races.size and team < meet.races[race_at].teams.size

  // **It gives up only when it must,** which is when too few reserves can run without running
  // up.
  spec open = (old meet).races[race_at].teams[team].open_legs()
  claim never panics
  claim fails == (able_reserves(old meet, race_at) < open)
  claim if fails { identical(meet, old meet) }

  // **The coach decides.** The team's runners keep their legs, each open leg gets a reserve, and
  // nobody is run up.
  claim if succeeds {
    could_fill(old meet, race_at, team, meet.races[race_at].teams[team])
  }

  claim runs_nobody_up(old meet, meet, race_at)

  // **Nothing else changes:** no other team in any race, no time, and nobody's sitting out.
  claim only_team_differs(old meet, meet, race_at, team)

  // **The fastest team** that could be made from the runners who were placed and those who can run
  // without running up.
  claim every other: Lineup {
    if could_fill(old meet, race_at, team, other) {
      succeeds and search.is_as_fast(meet.squad, meet.races[race_at].teams[team], other)
    }
  }

  fixed = meet.races[race_at].teams[team]
  available = meet.available(race_at)
  proof is_same_task(meet, race_at, team, available)
  proposed = search.fastest(meet.squad, fixed, available) else fail TooFew {}
  place_all(edit meet, race_at, team, proposed)
}

fn place_all(edit meet: Board, race_at: Size, team: Size, proposed: Lineup) {
  proved require could_fill(meet, race_at, team, proposed)

  claim never panics
  claim only_team_differs(old meet, meet, race_at, team)
  claim meet.races[race_at].teams[team] == proposed

  fixed = meet.races[race_at].teams[team]
  for at, leg in Leg.all {
    invariant only_team_differs(old meet, meet, race_at, team)
    invariant every each in 0..4 {
      meet.races[race_at].teams[team].runners[each]
        == if each < at { proposed.runners[each] } else { fixed.runners[each] }
    }

    if fixed.runner(leg) is not none { continue }
    id = proposed.runner(leg) else panic("the search fills every leg")
    proof board.can_still_run(old meet, meet, race_at)
    prove can_run(old meet, race_at, id)
    prove not meet.races[race_at].has(id)
    prove can_run(meet, race_at, id)
    prove race_at < meet.races.size
      and team < meet.races[race_at].teams.size
      and meet.squad.athletes.has(id)
    meet.place(race_at, Spot { team, leg }, id) catch _ {
      panic("the search uses each available athlete at most once")
    }
  }
}

// The runners are four different athletes: the team's own on their legs, and on each open leg a
// reserve who can run without running up.
pub spec fn could_fill(meet: Board, race_at: Size, team: Int, lineup: Lineup) -> Bool {
  fixed = meet.races.get(race_at)?.teams.get(team) else return false
  every leg in 0..4 {
    lineup.runners[leg] is some(id)
      and (if fixed.runners[leg] is some(placed) {
        id == placed
      } else {
        can_be_picked(meet, race_at, id)
      })
      and every other in 0..leg { lineup.runners[other] != id }
  }
}
