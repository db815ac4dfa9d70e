// The ways to move an athlete within a race, and what each does to the predicted times.
import ./board { Board }
import ./prediction { predict }
import ./race { Spot, team_name }
import ./squad { AthleteId }

pub type Move = from_reserves(AthleteId, Spot) | to_reserves(Spot) | swap(Spot, Spot)

pub fn Move.apply(self, edit meet: Board, race_at: Size) {
  match self {
    :from_reserves(id, spot) => meet.place(race_at, spot, id)
    :to_reserves(spot) => meet.open_leg(race_at, spot)
    :swap(one, other) => meet.swap(race_at, one, other)
  }
}

// Describes the time of each complete team whose runners differ. The race has to have the same
// number of teams on both boards.
pub fn effect(before: Board, after: Board, race_at: Size) -> Text {
  var phrases = List<Text>()
  for team, runners in after.races[race_at].teams {
    earlier = before.races[race_at].teams[team]
    if runners == earlier { continue }
    now = predict(after.squad, runners).total else continue
    from = if predict(before.squad, earlier).total is some(was) { "{was} to " } else { "" }
    phrases.push("{team_name(team)} {from}{now}")
  }

  phrases.join(", ")
}
