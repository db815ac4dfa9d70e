import random
import ./athlete { Athlete, Hand, RunTime, Seconds, ZoneTime }
import ./driver { Driver, up }
import ./lineup { Lineup }
import ./prediction { predict }
import ./samples { id_of, names, pair_of }
import ./squad { AthleteId, Pair }

test "the four fastest on the straight aren't always the fastest team" {
  var meet = samples.empty_teams()
  fill_team(edit meet, 0, 0)

  // Eve is only fifth, but her start lets Ann run the bend: 51.69, where Ann Bev Cas Dee make
  // 51.90.
  expect names(meet, 0, 0) == "Eve Dee Ann Bev"
}

test "good exchanges change the order" {
  var meet = samples.empty_teams()
  meet.set_zone_time(pair_of(meet, "Bev", "Eve"), 3.8)
  meet.set_zone_time(pair_of(meet, "Eve", "Dee"), 3.8)
  fill_team(edit meet, 0, 0)
  expect names(meet, 0, 0) == "Ann Bev Eve Dee"
}

test "f fills around the runners who are placed" {
  var meet = samples.empty_teams()
  meet.place(0, Spot { team: 0, leg: :fourth }, id_of(meet, "Fay"))
  var coach = Driver.at_teams(meet)
  expect coach.press("f").contains("Filled: Team A")
  expect names(coach.state.board, 0, 0) == "Ann Bev Dee Fay"
  expect coach.press("f").contains("Team A has no open legs.")
}

test "F fills the teams in order, and says where it ran out" {
  var coach = Driver.at_teams(samples.empty_teams())
  expect coach.press("tF").contains("Team B has 4 open legs, and 2 reserves can run.")
  expect not names(coach.state.board, 0, 0).contains("-")
  expect names(coach.state.board, 0, 1) == "- - - -"
}

test "someone who is at their limit or sitting out isn't suggested" {
  var meet = samples.empty_teams()
  meet.add_race("Open")
  meet.place(1, Spot { team: 0, leg: :first }, id_of(meet, "Eve"))
  meet.set_sitting_out(0, id_of(meet, "Dee"), true)
  fill_team(edit meet, 0, 0)
  expect names(meet, 0, 0).words().list().sorted() == ["Ann", "Bev", "Cas", "Fay"]
}

fn run_time(edit rng: random.Rng, spread: Int) -> RunTime {
  Seconds.units(1200 + rng.below(spread))
}

// Two races of two teams, with some legs taken. A small spread makes many ties, and a large one
// makes stars who are the best choice for several legs at once.
fn random_meet(seed: u64) -> Board {
  var rng = random.new(seed), meet = Board.new()
  spread = [2, 40, 400][rng.below(3)]
  for number in 0..3 + rng.below(8) {
    _ = meet.add_athlete(Athlete {
      name: "Runner {number}",
      straight: run_time(edit rng, spread),
      bend: if rng.below(4) > 0 { run_time(edit rng, spread) } else { none },
      start: if rng.below(4) > 0 { run_time(edit rng, spread) } else { none },
      hand: Hand.all[rng.below(3)],
      event_limit: 2 + rng.below(3),
      other_events: rng.below(3),
    })
  }

  ids = meet.squad.roll()
  for giver in ids {
    for receiver in ids {
      if giver == receiver or rng.below(2) == 0 { continue }
      meet.set_zone_time(Pair { giver, receiver }, Seconds.units(370 + rng.below(spread)))
    }
  }

  for race_at in 0..2 {
    meet.add_race("Race")
    meet.add_team(race_at)
    meet.set_sitting_out(race_at, ids[0], rng.below(4) == 0)
    for _ in 0..rng.below(5) {
      spot = Spot { team: rng.below(2), leg: Leg.all[rng.below(4)] }
      meet.place(race_at, spot, ids[rng.below(ids.size)]) catch _ {}
    }
  }

  meet
}

// Tries everyone on every open leg of the first team, and returns the best time.
fn best_by_trying_all(meet: Board) -> Seconds? {
  runners = meet.races[0].teams[0]
  open = Leg.all.first_where(leg => runners.runner(leg) is none)
    else return predict(meet.squad, runners).total

  meet.squad.roll()
    .filter_map(id => {
      var tried = copy meet
      tried.place(0, Spot { team: 0, leg: open }, id) catch _ { return none }
      best_by_trying_all(tried)
    })
    .min()
}

test "no way to fill the open legs is faster, and it gives up only if there's none" (seed: u64) {
  var meet = random_meet(seed)
  best = best_by_trying_all(meet)
  fill_team(edit meet, 0, 0) catch _ {}
  expect predict(meet.squad, meet.races[0].teams[0]).total == best
}
