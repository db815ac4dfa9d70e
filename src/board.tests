import ./lineup { Leg }

const ann = AthleteId(0)
const bev = AthleteId(1)
const lead_off = Spot { team: 0, leg: :first }
const second_team_anchor = Spot { team: 1, leg: :fourth }

// Ann has room for one relay and Bev for two. The first of the three races has two teams.
fn meet() -> Board {
  var board = Board.new()
  _ = board.add_athlete(Athlete { name: "Ann", straight: 12, event_limit: 3, other_events: 2 })
  _ = board.add_athlete(Athlete { name: "Bev", straight: 13 })
  for name in ["Class 1", "Class 2", "Open"] { board.add_race(name) }
  board.add_team(0)
  board
}

test "nobody gets a second leg in one race" {
  var board = meet()
  board.place(0, lead_off, bev)
  spot = Spot { team: each(0..2), leg: each(Leg.all) }
  expect board.place(0, spot, bev) fails Refused {
    name: "Bev",
    race_name: "Class 1",
    obstacle: :running,
  }
}

test "relays and other events both count toward the limit" {
  var board = meet()
  board.place(0, lead_off, ann)
  expect board.place(1, lead_off, ann) fails Refused { obstacle: :at_limit, .. }
  board.place(1, lead_off, bev)
  board.place(2, lead_off, bev)
  expect board.available(0).is_empty() and board.reserves(0) == [bev]
}

test "an event is given back when its leg, its team or its race goes" {
  var board = meet()
  board.place(1, lead_off, ann)
  match each(0..4) {
    0 => board.open_leg(1, lead_off)
    1 => board.place(1, lead_off, bev)
    2 => board.remove_race(1)
    else => {
      board.add_team(1)
      board.remove_team(1, 0)
    }
  }

  board.place(0, lead_off, ann)
  expect board.events(ann) == 3
}

test "a runner at their limit can still change legs and teams" {
  var board = meet()
  board.place(0, lead_off, ann)
  board.place(0, second_team_anchor, bev)
  board.swap(0, lead_off, second_team_anchor)
  expect board.races[0].runner(lead_off) == bev and board.races[0].runner(second_team_anchor) == ann
}

test "a limit can't go below the events that are entered" {
  var board = meet()
  board.place(0, lead_off, ann)
  lowered = Athlete { ..board.squad.athlete(ann), event_limit: 2 }
  expect board.update_athlete(ann, lowered) fails LimitTooLow { events: 3 }
  board.update_athlete(ann, Athlete { ..lowered, other_events: 1 })
  expect board.events(ann) == 2
}

test "sitting out is for one race" {
  var board = meet()
  board.set_sitting_out(0, ann, true)
  expect board.place(0, lead_off, ann) fails Refused { obstacle: :sitting_out, .. }
  expect board.available(0) == [bev] and board.available(1) == [ann, bev]
  board.set_sitting_out(0, ann, false)
  board.place(0, lead_off, ann)
  expect board.set_sitting_out(0, ann, true) fails Refused { obstacle: :running, .. }
}

test "a deleted athlete leaves nothing behind" {
  var board = meet()
  board.place(0, lead_off, ann)
  board.place(0, second_team_anchor, bev)
  board.set_sitting_out(1, ann, true)
  board.set_zone_time(Pair { giver: ann, receiver: bev }, 4)
  board.set_zone_time(Pair { giver: bev, receiver: ann }, 4)
  board.remove_athlete(ann)
  expect board.races[0].runner(lead_off) is none
    and board.races[0].runner(second_team_anchor) == bev
  expect board.races[1].sitting_out.is_empty() and board.squad.zone_times.is_empty()
}

test "a copy comes straight after its original, with the same legs and sitting out" {
  var board = meet()
  board.place(0, second_team_anchor, bev)
  board.set_sitting_out(0, ann, true)
  before = copy board
  board.copy_race(0, "Final", Category {})
  expect board.races.map(each => "{each.name}") == ["Class 1", "Final", "Class 2", "Open"]
  expect board.races[1].teams == before.races[0].teams and board.races[1].sitting_out.has(ann)
  expect board.events(bev) == 2
  board.remove_race(1)
  expect board == before
}

test "a copy is refused for a runner with no events left, and not for such a reserve" {
  var board = meet()
  board.place(0, second_team_anchor, ann)
  before = copy board
  expect board.copy_race(0, "Final", Category {}) fails Refused {
    name: "Ann",
    race_name: "Final",
    obstacle: :at_limit,
  }

  expect board == before
  board.copy_race(1, "Final", Category {})
  expect board.races.size == 4
}
