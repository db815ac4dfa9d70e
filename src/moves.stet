// The ways to move an athlete within a race, and what each does to the predicted times.
import ./board { Board }
import ./prediction { Total, predict }
import ./race { Spot }
import ./squad { AthleteId }

pub type Move = from_reserves(AthleteId, Spot) | to_reserves(Spot) | swap(Spot, Spot)

pub fn Move.apply(self, edit meet: Board, race_at: Size) {
  match self {
    :from_reserves(id, spot) => meet.place(race_at, spot, id)
    :to_reserves(spot) => meet.open_leg(race_at, spot)
    :swap(one, other) => meet.swap(race_at, one, other)
  }
}

// A team's time before and after its runners changed. It had none if a leg was open.
pub data Change { team: Size, before: Total?, after: Total }

// Returns a change for each complete team whose runners differ. The race has to have the same
// number of teams on both boards.
pub fn effect(before: Board, after: Board, race_at: Size) -> List<Change> {
  var changes = List<Change>()
  for team, runners in after.races[race_at].teams {
    earlier = before.races[race_at].teams[team]
    if runners == earlier { continue }
    total = predict(after.squad, runners).total else continue
    changes.push(Change { team, before: predict(before.squad, earlier).total, after: total })
  }

  changes
}
