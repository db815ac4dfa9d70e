// What each line of a prediction should say, as README.md's table gives it. Only claims use this.
// It shares no constant or helper with the code that it checks, so that one slip can't change both.
import ./athlete { Athlete, Hand }
import ./lineup { Lineup }
import ./squad { AthleteId, Pair, Squad }

pub spec data Figure { hundredths: Int, is_estimate: Bool }

// Legs and zones are counted from 0.
pub spec fn leg_figure(squad: Squad, id: AthleteId, leg: Int) -> Figure {
  runner = squad.athletes.get(id) else return unknown()
  match leg {
    0 => start_figure(runner)
    2 => bend_figure(runner)
    else => straight_figure(runner)
  }
}

pub spec fn straight_figure(runner: Athlete) -> Figure {
  Figure { hundredths: runner.straight.units, is_estimate: false }
}

pub spec fn bend_figure(runner: Athlete) -> Figure {
  Figure {
    hundredths: runner.bend?.units else (runner.straight.units + 25),
    is_estimate: runner.bend is none,
  }
}

pub spec fn start_figure(runner: Athlete) -> Figure {
  Figure {
    hundredths: runner.start?.units else (bend_figure(runner).hundredths + 90),
    is_estimate: runner.start is none,
  }
}

pub spec fn exchange_figure(squad: Squad, from: AthleteId, to: AthleteId, zone: Int) -> Figure {
  giver = squad.athletes.get(from) else return unknown()
  receiver = squad.athletes.get(to) else return unknown()
  if squad.zone_times.get(Pair { giver: from, receiver: to }) is some(time) {
    flying = (20 * giver.straight.units + 10 * receiver.straight.units + 50) / 100
    return Figure { hundredths: time.units - flying, is_estimate: false }
  }

  Figure {
    hundredths: 40 + hand_loss(giver.hand, zone) + hand_loss(receiver.hand, zone + 1),
    is_estimate: true,
  }
}

spec fn hand_loss(preferred: Hand, leg: Int) -> Int {
  if preferred == if leg == 0 or leg == 2 { Hand.left } else { Hand.right } { 10 } else { 0 }
}

// The code panics on an id that isn't in the squad, so no claim rests on this value.
spec fn unknown() -> Figure { Figure { hundredths: 0, is_estimate: true } }

// The seven lines alternate between legs and exchanges. One that lacks a runner has no figure.
pub spec fn stage_figure(squad: Squad, lineup: Lineup, at: Int) -> Figure? {
  id = try (try lineup.runners.get(at / 2))
  if at % 2 == 0 { return leg_figure(squad, id, at / 2) }
  exchange_figure(squad, id, try (try lineup.runners.get(at / 2 + 1)), at / 2)
}

pub spec fn team_figure(squad: Squad, lineup: Lineup) -> Figure? {
  first = try lineup.runners[0]
  second = try lineup.runners[1]
  third = try lineup.runners[2]
  fourth = try lineup.runners[3]
  front = plus(
    plus(leg_figure(squad, first, 0), exchange_figure(squad, first, second, 0)),
    leg_figure(squad, second, 1),
  )
  back = plus(
    plus(leg_figure(squad, third, 2), exchange_figure(squad, third, fourth, 2)),
    leg_figure(squad, fourth, 3),
  )
  plus(plus(front, exchange_figure(squad, second, third, 1)), back)
}

spec fn plus(one: Figure, other: Figure) -> Figure {
  Figure {
    hundredths: one.hundredths + other.hundredths,
    is_estimate: one.is_estimate or other.is_estimate,
  }
}
