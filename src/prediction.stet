// Predicts a team's time from four legs and three exchanges.
import ./athlete { Athlete, Seconds, ZoneTime }
import ./figures { Figure }
import ./lineup { Leg, Lineup, Run, Stage, Zone, stages }
import ./squad { Pair, Squad }

// What's assumed where the coach has no time.
const bend_allowance: Seconds = 0.25
const standing_start_allowance: Seconds = 0.9
const untimed_exchange_loss: Seconds = 0.4
const other_hand_loss: Seconds = 0.1

pub type Basis = timed | estimate

// One line of a prediction. For an exchange it's the time that's lost, which is negative for a
// gain.
pub data Part { time: Seconds, basis: Basis }

pub spec fn Part.figure(self) -> Figure {
  Figure { hundredths: @time.units, is_estimate: @basis == :estimate }
}

// A team's predicted time. It carries its label, so that printing one can't leave that out.
pub data Total { time: Seconds, is_estimate: Bool }

pub spec fn Total.figure(self) -> Figure {
  Figure { hundredths: @time.units, is_estimate: @is_estimate }
}

pub Total is Shown {
  fn text(self) -> Text {
    if @is_estimate { "{@time} est" } else { @time.text() }
  }
}

// `parts` has one for each of the `stages`, or none where a runner is missing.
pub data Prediction { parts: [Part?; 7], total: Total? }

pub fn predict(squad: Squad, lineup: Lineup) -> Prediction {
  // **Exact sum.** There's a total just when every leg has a runner, and it's the sum of the parts.
  claim (result.total is none) == lineup.runners.has(none)
  claim if result.total is some(total) {
    result.parts.all(part => part is not none)
      and total.time.units == result.parts.sum(part => part?.time.units else 0)
  }

  // **Honest estimates.** An exchange is an estimate just when that pair has no time, in that
  // order.
  claim every zone in 0..3 {
    if lineup.runners[zone] is some(giver) and lineup.runners[zone + 1] is some(receiver) {
      result.parts[2 * zone + 1] is some(part)
        and (part.basis == :estimate) == not squad.zone_times.has(Pair { giver, receiver })
    }
  }

  // **Honest totals.** A total is an estimate just when one of its own parts is.
  claim if result.total is some(total) {
    total.is_estimate == any part in result.parts { part?.basis == :estimate }
  }

  // **Each part.** Its size and its label follow from what the coach has timed.
  claim every at in 0..7 {
    result.parts[at]?.figure() == figures.stage_figure(squad, lineup, at)
  }

  claim result.total?.figure() == figures.team_figure(squad, lineup)

  var parts: [Part?; 7] = [none; 7]
  for at, stage in stages { parts[at] = stage_part(squad, lineup, stage) }
  Prediction { parts, total: total_of(parts) }
}

fn total_of(parts: [Part?; 7]) -> Total? {
  var time: Seconds = 0
  for part in parts { time += (try part).time }
  Total { time, is_estimate: parts.any(part => part?.basis == :estimate) }
}

fn stage_part(squad: Squad, lineup: Lineup, stage: Stage) -> Part? {
  match stage {
    :leg(leg) => run_part(squad.athlete(try lineup.runner(leg)), leg.run)
    :exchange(zone) => exchange_part(squad, try lineup.pair(zone), zone)
  }
}

pub fn run_part(runner: Athlete, run: Run) -> Part {
  claim result.figure() == match run {
    :start => figures.start_figure(runner)
    :straight => figures.straight_figure(runner)
    :bend => figures.bend_figure(runner)
  }

  bend = timed_or(runner.bend, runner.straight + bend_allowance)
  match run {
    :straight => Part { time: runner.straight, basis: :timed }
    :bend => bend
    :start => timed_or(runner.start, bend.time + standing_start_allowance)
  }
}

fn timed_or(timed: Seconds?, estimate: Seconds) -> Part {
  time = timed else return Part { time: estimate, basis: :estimate }
  Part { time, basis: :timed }
}

// Hands count only in an estimate, since a real time already shows how the pair copes.
pub fn exchange_part(squad: Squad, pair: Pair, zone: Zone) -> Part {
  claim result.figure() == figures.exchange_figure(squad, pair.giver, pair.receiver, Int(zone))

  giver = squad.athlete(pair.giver)
  receiver = squad.athlete(pair.receiver)
  if squad.zone_times.get(pair) is some(time) {
    return Part { time: exchange_loss(giver, receiver, time), basis: :timed }
  }

  var time = untimed_exchange_loss
  if uses_other_hand(giver, zone.incoming) { time += other_hand_loss }
  if uses_other_hand(receiver, zone.outgoing) { time += other_hand_loss }
  Part { time, basis: :estimate }
}

// The legs' times already cover the whole lap, with 20 m of each zone in the giver's leg and 10 m
// in the receiver's. So an exchange adds only what it takes beyond that, at their flying pace.
pub fn exchange_loss(giver: Athlete, receiver: Athlete, time: ZoneTime) -> Seconds {
  time - (giver.straight * 2 + receiver.straight).div(10, :half_up)
}

pub fn uses_other_hand(runner: Athlete, leg: Leg) -> Bool {
  runner.hand != :either and runner.hand != leg.hand
}
