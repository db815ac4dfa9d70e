// Finds the fastest way to complete a team.
//
// Trying every team would take n⁴ steps for n athletes. But once the two middle runners are chosen,
// the first leg matters only to the second, and the last only to the third. So it's enough to try
// each middle pair with the few best partners of each, which takes about n² steps.
import ./athlete { Seconds }
import ./lineup { Leg, Lineup, Zone }
import ./prediction { exchange_part, run_part }
import ./squad { AthleteId, Pair, Squad }

// At most two of a middle runner's partners can be needed for the other half of the team, so one of
// the best three is always free.
const partners_kept = 3

// Half of a team: its two legs and the exchange between them.
data Half { outer: AthleteId, time: Seconds }

// Gives the open legs to athletes from `available`, none of whom may be in `fixed`. Returns none if
// there are too few.
pub fn fastest(team: Squad, fixed: Lineup, available: [AthleteId]) -> Lineup? {
  fronts = best_halves(team, fixed, available, :first)
  backs = best_halves(team, fixed, available, :third)
  var best: (Seconds, Lineup)? = none
  for second, openings in fronts {
    for third, finishes in backs {
      if second == third { continue }
      exchange = exchange_part(team, Pair { giver: second, receiver: third }, :second).time
      for front in openings {
        for back in finishes {
          if front.outer == third or back.outer == second or front.outer == back.outer { continue }
          time = front.time + exchange + back.time
          if best is some((best_time, _)) and best_time <= time { continue }
          best = (time, Lineup { runners: [front.outer, second, third, back.outer] })
        }
      }
    }
  }

  best.map(((_, runners)) => runners)
}

// Returns the fastest halves around the first or the third zone, for each choice of middle runner.
fn best_halves(
  team: Squad,
  fixed: Lineup,
  available: [AthleteId],
  zone: Zone,
) -> Map<AthleteId, List<Half>> {
  is_front = zone == :first
  (outer_leg, middle_leg) = if is_front {
    (zone.incoming, zone.outgoing)
  } else {
    (zone.outgoing, zone.incoming)
  }

  outers = candidates(fixed, available, outer_leg)
  Map.of(candidates(fixed, available, middle_leg), middle => {
    var halves = outers.filter(outer => outer != middle).map(outer => {
      (giver, receiver) = if is_front { (outer, middle) } else { (middle, outer) }
      Half { outer, time: half_time(team, Pair { giver, receiver }, zone) }
    })

    halves.sort_by(half => half.time)
    (middle, copy halves.first_items(partners_kept))
  })
}

fn candidates(fixed: Lineup, available: [AthleteId], leg: Leg) -> List<AthleteId> {
  if fixed.runner(leg) is some(id) { [id] } else { copy available }
}

fn half_time(team: Squad, pair: Pair, zone: Zone) -> Seconds {
  run_part(team.athlete(pair.giver), zone.incoming.run).time
    + exchange_part(team, pair, zone).time
    + run_part(team.athlete(pair.receiver), zone.outgoing.run).time
}
