part of search

// Why keeping three partners for each middle runner never loses the fastest team.

spec fn half_hundredths(squad: Squad, outer: AthleteId, middle: AthleteId, is_front: Bool) -> Int {
  (giver, receiver, zone) = if is_front { (outer, middle, 0) } else { (middle, outer, 2) }
  leg_figure(squad, giver, zone).hundredths
    + exchange_figure(squad, giver, receiver, zone).hundredths
    + leg_figure(squad, receiver, zone + 1).hundredths
}

// Each half has its true time, and a partner is left out only for three others who are no slower.
spec fn are_best_partners(
  halves: [Half],
  squad: Squad,
  outers: [AthleteId],
  middle: AthleteId,
  is_front: Bool,
) -> Bool {
  halves.all_distinct(half => half.outer)
    and (every half in halves {
      half.outer != middle
        and outers.has(half.outer)
        and half.time.units == half_hundredths(squad, half.outer, middle, is_front)
    })
    and every outer in outers {
      outer == middle
        or (any half in halves { half.outer == outer })
        or (halves.size >= 3 and every half in halves {
          half.time.units <= half_hundredths(squad, outer, middle, is_front)
        })
    }
}

spec fn are_best_halves(
  best: Map<AthleteId, List<Half>>,
  squad: Squad,
  fixed: Lineup,
  available: [AthleteId],
  is_front: Bool,
) -> Bool {
  (outer_leg, middle_leg) = if is_front { (0, 1) } else { (3, 2) }
  (every id: AthleteId {
    best.has(id) == choices(fixed, available, middle_leg).has(id)
  })
    and every middle, halves in best {
      are_best_partners(halves, squad, choices(fixed, available, outer_leg), middle, is_front)
    }
}

spec fn is_true_best(best: Best?, squad: Squad, fixed: Lineup, available: [AthleteId]) -> Bool {
  found = best else return true
  completes(found.lineup, fixed, available)
    and team_figure(squad, found.lineup)?.hundredths == found.time.units
}

spec fn is_no_worse(best: Best?, earlier: Best?) -> Bool {
  was = earlier else return true
  best is some(found) and found.time <= was.time
}

spec fn clashes(front: Half, second: AthleteId, third: AthleteId, back: Half) -> Bool {
  second == third or front.outer == third or back.outer == second or front.outer == back.outer
}

spec fn joined_time(
  squad: Squad,
  front: Half,
  second: AthleteId,
  third: AthleteId,
  back: Half,
) -> Int {
  front.time.units + exchange_figure(squad, second, third, 1).hundredths + back.time.units
}

spec fn is_matched(
  best: Best?,
  squad: Squad,
  front: Half,
  second: AthleteId,
  third: AthleteId,
  back: Half,
) -> Bool {
  clashes(front, second, third, back)
    or (best is some(found) and found.time.units <= joined_time(squad, front, second, third, back))
}

spec fn has_tried(
  best: Best?,
  squad: Squad,
  openings: [Half],
  second: AthleteId,
  third: AthleteId,
  finishes: [Half],
) -> Bool {
  every front in openings {
    every back in finishes { is_matched(best, squad, front, second, third, back) }
  }
}

spec fn is_made_of(
  best: Best?,
  squad: Squad,
  openings: [Half],
  second: AthleteId,
  third: AthleteId,
  finishes: [Half],
) -> Bool {
  best is some(found) and any front in openings {
    any back in finishes {
      not clashes(front, second, third, back)
        and found.lineup == Lineup { runners: [front.outer, second, third, back.outer] }
        and found.time.units == joined_time(squad, front, second, third, back)
    }
  }
}

// Whichever two athletes are taken, a partner that was kept can stand in for any other.
proof fn has_stand_in(
  halves: [Half],
  squad: Squad,
  outers: [AthleteId],
  middle: AthleteId,
  is_front: Bool,
  outer: AthleteId,
  one: AthleteId,
  other: AthleteId,
) {
  require are_best_partners(halves, squad, outers, middle, is_front)
  require outers.has(outer) and outer != middle and outer != one and outer != other

  claim any half in halves {
    half.outer != one
      and half.outer != other
      and half.time.units <= half_hundredths(squad, outer, middle, is_front)
  }
}

// In any team, the first runner and then the last can be replaced by one that was tried.
proof fn none_is_faster(
  best: Best?,
  squad: Squad,
  fixed: Lineup,
  available: [AthleteId],
  fronts: Map<AthleteId, List<Half>>,
  backs: Map<AthleteId, List<Half>>,
  rival: Lineup,
) {
  require are_best_halves(fronts, squad, fixed, available, true)
  require are_best_halves(backs, squad, fixed, available, false)
  require is_true_best(best, squad, fixed, available) and completes(rival, fixed, available)
  require every second, openings in fronts {
    every third, finishes in backs { has_tried(best, squad, openings, second, third, finishes) }
  }

  claim best is some(found) and is_as_fast(squad, found.lineup, rival)

  [some(first), some(second), some(third), some(fourth)] = rival.runners else return
  (openings, finishes) = (fronts[second], backs[third])
  has_stand_in(openings, squad, choices(fixed, available, 0), second, true, first, third, fourth)
  front_time = half_hundredths(squad, first, second, true)
  back_time = half_hundredths(squad, fourth, third, false)
  if openings.first_where(
    half => half.outer != third and half.outer != fourth and half.time.units <= front_time
  ) is some(front) {
    has_stand_in(
      finishes,
      squad,
      choices(fixed, available, 3),
      third,
      false,
      fourth,
      second,
      front.outer,
    )
    if finishes.first_where(
      half => half.outer != second and half.outer != front.outer and half.time.units <= back_time
    ) is some(back) {
      prove is_matched(best, squad, front, second, third, back)
    }
  }
}

proof fn enough_can_complete(fixed: Lineup, available: [AthleteId]) {
  require are_apart(fixed, available)

  claim if available.size >= fixed.open_legs() {
    completes(in_order(fixed, available), fixed, available)
  }
}

// Gives the open legs to the first who are available.
spec fn in_order(fixed: Lineup, available: [AthleteId]) -> Lineup {
  [first, second, third, fourth] = fixed.runners
  Lineup {
    runners: [
      first else available.get(0),
      second else available.get(Int(first is none)),
      third else available.get(Int(first is none) + Int(second is none)),
      fourth else available.get(Int(first is none) + Int(second is none) + Int(third is none)),
    ],
  }
}

proof fn too_few_cannot_complete(lineup: Lineup, fixed: Lineup, available: [AthleteId]) {
  require completes(lineup, fixed, available)

  claim available.size >= fixed.open_legs()
}
