// The shape of a 4 x 100 m relay.
import ./athlete { Hand }
import ./squad { AthleteId, Pair }

pub type Run = start | straight | bend

// The baton is carried in the right hand on the bends and in the left on the straights, so that
// nobody has to move it from one hand to the other.
pub table Leg | number: Int | run: Run  | hand: Hand {
  first       | 1           | :start    | :right
  second      | 2           | :straight | :left
  third       | 3           | :bend     | :right
  fourth      | 4           | :straight | :left
}

pub table Zone | incoming: Leg | outgoing: Leg {
  first        | :first        | :second
  second       | :second       | :third
  third        | :third        | :fourth
}

pub type Stage = leg(Leg) | exchange(Zone)

// Once around the track.
pub const stages: [Stage; 7] = [
  :leg(:first),
  :exchange(:first),
  :leg(:second),
  :exchange(:second),
  :leg(:third),
  :exchange(:third),
  :leg(:fourth),
]

// One team's runners. A leg that has none is open.
pub data Lineup { runners: [AthleteId?; 4] = [none, none, none, none] }

pub fn Lineup.runner(self, leg: Leg) -> AthleteId? { @runners[Int(leg)] }

pub fn Lineup.pair(self, zone: Zone) -> Pair? {
  Pair { giver: try @runner(zone.incoming), receiver: try @runner(zone.outgoing) }
}

pub fn Lineup.open_legs(self) -> Size { @runners.count(runner => runner is none) }

pub fn Lineup.without(self, id: AthleteId) -> Lineup {
  var rest = self
  for edit runner in rest.runners {
    if runner == id { runner = none }
  }

  rest
}
