// Finds the fastest way to complete a team.
//
// Trying every team would take n⁴ steps for n athletes. But once the two middle runners are chosen,
// the first leg matters only to the second, and the last only to the third. So it's enough to try
// each middle pair with the few best partners of each, which takes about n² steps.
part proofs/search

import ./athlete { Seconds }
import ./figures { exchange_figure, leg_figure, team_figure }
import ./lineup { Leg, Lineup, Zone }
import ./prediction { exchange_part, run_part }
import ./squad { AthleteId, Pair, Squad }

// At most two of a middle runner's partners can be needed for the other half of the team, so one of
// the best three is always free.
const partners_kept = 3

// Half of a team: its two legs and the exchange between them.
data Half { outer: AthleteId, time: HalfTime }

// The ranges of the times that can be entered keep a half well inside this, so no sum overflows.
type HalfTime = Seconds where -1000 <= it <= 1000

// The fastest team so far.
data Best { lineup: Lineup, time: Seconds }

// Gives the open legs to athletes from `available`, none of whom may be in `fixed`. Returns none if
// there are too few.
pub fn fastest(squad: Squad, fixed: Lineup, available: [AthleteId]) -> Lineup? {
  proved require are_apart(fixed, available) and are_in(squad, fixed, available)

  claim never panics
  claim (result is none) == (available.size < fixed.open_legs())
  claim if result is some(lineup) { completes(lineup, fixed, available) }

  // **The fastest.** If there's any way to complete the team, it finds one that's no slower.
  claim every other: Lineup {
    if completes(other, fixed, available) {
      result is some(lineup) and is_as_fast(squad, lineup, other)
    }
  }

  fronts = best_halves(squad, fixed, available, :first)
  backs = best_halves(squad, fixed, available, :third)
  var best: Best? = none
  for second, openings in fronts {
    invariant is_true_best(best, squad, fixed, available)
    invariant every one, firsts in fronts {
      _rest.has(one)
        or every other, lasts in backs { has_tried(best, squad, firsts, one, other, lasts) }
    }

    spec earlier = best
    for third, finishes in backs {
      invariant is_true_best(best, squad, fixed, available) and is_no_worse(best, earlier)
      invariant every other, lasts in backs {
        _rest.has(other) or has_tried(best, squad, openings, second, other, lasts)
      }

      prove squad.athletes.has(second) and squad.athletes.has(third)
      try_ends(edit best, squad, openings, second, third, finishes)
    }
  }

  prove every other: Lineup {
    if completes(other, fixed, available) {
      best is some(found) and is_as_fast(squad, found.lineup, other)
    }
  } by {
    none_is_faster(best, squad, fixed, available, fronts, backs, other)
  }

  proof enough_can_complete(fixed, available)
  prove best is none or available.size >= fixed.open_legs() by {
    if best is some(found) { too_few_cannot_complete(found.lineup, fixed, available) }
  }

  best?.lineup
}

pub spec fn are_in(squad: Squad, fixed: Lineup, available: [AthleteId]) -> Bool {
  (every id in available { squad.athletes.has(id) }) and every leg in 0..4 {
    if fixed.runners[leg] is some(id) { squad.athletes.has(id) }
  }
}

// Nobody is listed twice, whether on a leg or as available.
pub spec fn are_apart(fixed: Lineup, available: [AthleteId]) -> Bool {
  available.all_distinct(id => id) and every leg in 0..4 {
    if fixed.runners[leg] is some(id) {
      not available.has(id) and every other in 0..leg { fixed.runners[other] != id }
    }
  }
}

// Four different athletes, with the fixed ones on their legs and available ones on the rest.
pub spec fn completes(lineup: Lineup, fixed: Lineup, available: [AthleteId]) -> Bool {
  [some(first), some(second), some(third), some(fourth)] = lineup.runners else return false
  choices(fixed, available, 0).has(first)
    and choices(fixed, available, 1).has(second)
    and choices(fixed, available, 2).has(third)
    and choices(fixed, available, 3).has(fourth)
    and first != second
    and first != third
    and first != fourth
    and second != third
    and second != fourth
    and third != fourth
}

spec fn choices(fixed: Lineup, available: [AthleteId], leg: Int) -> [AthleteId] {
  if fixed.runners.get(leg) is some(some(placed)) { [placed] } else { available }
}

pub spec fn is_as_fast(squad: Squad, lineup: Lineup, other: Lineup) -> Bool {
  team_figure(squad, lineup) is some(own)
    and team_figure(squad, other) is some(rival)
    and own.hundredths <= rival.hundredths
}

// Tries each first runner and each last one around the middle pair.
fn try_ends(
  edit best: Best?,
  squad: Squad,
  openings: [Half],
  second: AthleteId,
  third: AthleteId,
  finishes: [Half],
) {
  proved require squad.athletes.has(second) and squad.athletes.has(third)

  claim never panics
  claim is_no_worse(best, old best) and has_tried(best, squad, openings, second, third, finishes)
  claim best == old best or is_made_of(best, squad, openings, second, third, finishes)

  if second == third { return }
  exchange = exchange_part(squad, Pair { giver: second, receiver: third }, :second).time
  for front_at, front in openings {
    for back in finishes {
      // The best so far is a real team, and none with an earlier opening is faster.
      invariant is_no_worse(best, old best)
        and has_tried(best, squad, openings[..front_at], second, third, finishes)
      invariant best == old best or is_made_of(best, squad, openings, second, third, finishes)

      if front.outer == third or back.outer == second or front.outer == back.outer { continue }
      time = front.time + exchange + back.time
      if best is some(found) and found.time <= time { continue }
      best = Best { time, lineup: Lineup { runners: [front.outer, second, third, back.outer] } }
    }
  }
}

// Returns the fastest halves around the first or the third zone, for each choice of middle runner.
fn best_halves(
  squad: Squad,
  fixed: Lineup,
  available: [AthleteId],
  zone: Zone,
) -> Map<AthleteId, List<Half>> {
  proved require available.all_distinct(id => id) and zone != :second
  proved require are_in(squad, fixed, available)

  claim never panics
  claim are_best_halves(result, squad, fixed, available, zone == :first)

  is_front = zone == :first
  (outer_leg, middle_leg) = if is_front {
    (zone.incoming, zone.outgoing)
  } else {
    (zone.outgoing, zone.incoming)
  }

  outers = candidates(fixed, available, outer_leg)
  var best = Map<AthleteId, List<Half>>()
  for middle in candidates(fixed, available, middle_leg) {
    best[middle] = best_partners(squad, outers, middle, zone)
  }

  best
}

fn best_partners(squad: Squad, outers: [AthleteId], middle: AthleteId, zone: Zone) -> List<Half> {
  proved require outers.all_distinct(id => id) and zone != :second
  proved require squad.athletes.has(middle) and every id in outers { squad.athletes.has(id) }

  claim never panics
  claim are_best_partners(result, squad, outers, middle, zone == :first)

  var halves = outers.filter(outer => outer != middle).map(outer => {
    (giver, receiver) = if zone == :first { (outer, middle) } else { (middle, outer) }
    Half { outer, time: half_time(squad, Pair { giver, receiver }, zone) }
  })

  prove halves.all_distinct(half => half.outer)
  prove every half in halves {
    half.outer != middle
      and outers.has(half.outer)
      and half.time.units == half_hundredths(squad, half.outer, middle, zone == :first)
  }

  halves.sort_by(half => half.time)

  copy halves.first_items(partners_kept)
}

fn candidates(fixed: Lineup, available: [AthleteId], leg: Leg) -> List<AthleteId> {
  claim result == choices(fixed, available, Int(leg))

  if fixed.runner(leg) is some(id) { [id] } else { copy available }
}

fn half_time(squad: Squad, pair: Pair, zone: Zone) -> HalfTime {
  run_part(squad.athlete(pair.giver), zone.incoming.run).time
    + exchange_part(squad, pair, zone).time
    + run_part(squad.athlete(pair.receiver), zone.outgoing.run).time
}
