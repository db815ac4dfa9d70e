import ./athlete { Athlete, Seconds }
import ./category { Category }
import ./driver { Driver, down, page_down }
import ./plain_rules
import ./prediction { predict }
import ./samples { id_of, names, pair_of }

test "the four fastest on the straight aren't always the fastest team" {
  var meet = samples.empty_teams()
  fill_team(edit meet, 0, 0)

  // Eve is only fifth, but her start lets Ann run the bend: 51.69, where Ann Bev Cas Dee make
  // 51.90.
  expect names(meet, 0, 0) == "Eve Dee Ann Bev"
}

test "good exchanges change the order" {
  var meet = samples.empty_teams()
  meet.set_zone_time(pair_of(meet, "Bev", "Eve"), 3.8)
  meet.set_zone_time(pair_of(meet, "Eve", "Dee"), 3.8)
  fill_team(edit meet, 0, 0)
  expect names(meet, 0, 0) == "Ann Bev Eve Dee"
}

test "f fills around the runners who are placed" {
  var meet = samples.empty_teams()
  meet.place(0, Spot { team: 0, leg: :fourth }, id_of(meet, "Fay"))
  var coach = Driver.at_teams(meet)
  expect coach.press("f").contains("Filled: Team A")
  expect names(coach.state.board, 0, 0) == "Ann Bev Dee Fay"
  expect coach.press("f").contains("Team A has no open legs.")
}

test "F fills the teams in order, and says where it ran out" {
  var coach = Driver.at_teams(samples.empty_teams())
  expect coach.press("tF").contains("Team B has 4 open legs, and 2 reserves can run.")
  expect not names(coach.state.board, 0, 0).contains("-")
  expect names(coach.state.board, 0, 1) == "- - - -"
}

test "F passes over a team that it can't complete, and fills a later one that it can" {
  var meet = samples.one_team()
  meet.add_team(0)
  for leg in [Leg.first, :second, :third] {
    meet.swap(0, Spot { team: 0, leg }, Spot { team: 1, leg })
  }

  var coach = Driver.at_teams(meet)
  expect coach.press("F").contains("Team A has 3 open legs, and 1 reserve can run.")
  expect names(coach.state.board, 0, 0) == "- - - Dee"
  expect names(coach.state.board, 0, 1) == "Ann Bev Cas Eve"
}

test "a fill that runs out still reports the teams that it filled" {
  var coach = Driver.at_teams(samples.empty_teams())
  shortage = "Team B has 4 open legs, and 2 reserves can run."
  _ = coach.press("tF")
  expect coach.line_below() == "Filled: Team A 51.69 est. {shortage}"
  coach.session.resize((72, 15))
  expect coach.line_below() == "Filled: 1 team. {shortage}"
  _ = coach.press("F")
  expect coach.line_below() == shortage
}

test "a fill reports the teams that fit, and counts the rest" {
  var meet = Board.new()
  for at in 0..20 {
    _ = meet.add_athlete(Athlete { name: "Runner {at}", straight: Seconds.units(1200 + 10 * at) })
  }

  meet.add_race("Open")
  for _ in 1..5 { meet.add_team(0) }
  times: List<Text> = ["A 51.20 est", "B 52.80 est", "C 54.40 est", "D 56.00 est", "E 57.60 est"]
  var wide = Driver.at_teams(meet, (200, 24)), narrow = Driver.at_teams(meet, (72, 15))
  expect wide.times_after("F") == times
  expect narrow.times_after("F") == times[..3] and narrow.line_below().ends_with("and 2 more")
}

test "someone who is at their limit or sitting out isn't suggested" {
  var meet = samples.empty_teams()
  meet.add_race("Open")
  meet.place(1, Spot { team: 0, leg: :first }, id_of(meet, "Eve"))
  meet.set_sitting_out(0, id_of(meet, "Dee"), true)
  fill_team(edit meet, 0, 0)
  expect names(meet, 0, 0).words().list().sorted() == ["Ann", "Bev", "Cas", "Fay"]
}

test "a fill that's short says how many more could run up, and keeps those whom the coach runs up" {
  var coach = Driver.at_teams(samples.classed_meet(), (72, 15))
  _ = coach.press("F")
  expect coach.line_below() == "Team B has 4 open legs, 2 reserves can run, 2 more could run up."
  expect coach.state.board == samples.classed_meet()

  samples.place(edit coach.state.board, 0, 1, :first, "Jodi-Ann Clarke")
  samples.place(edit coach.state.board, 0, 1, :second, "Kemesha Brown")
  expect coach.times_after("{page_down}f") == ["B 54.21 est"]
  expect names(coach.state.board, 0, 1)
    == "Jodi-Ann Clarke Kemesha Brown Shanice Gordon Latoya Henry"
}

test "a fill runs nobody up, though that would be faster" {
  var coach = Driver.at_teams(samples.classed_meet())
  expect coach.times_after("{"r{down}{down}".repeat(3)}rf") == ["A 52.81 est"]
  expect names(coach.state.board, 0, 0)
    == "Deandra Williams Alecia Grant Brianna Campbell Chantelle Reid"
}

test "a fill that's short counts nobody who is barred by another class" {
  var meet = samples.classed_meet()
  samples.place(edit meet, 0, 1, :first, "Jodi-Ann Clarke")
  var coach = Driver.at_teams(meet, (72, 15))
  _ = coach.press("[f")
  expect coach.line_below() == "Team A has 4 open legs, 1 reserve can run, 1 more could run up."

  // Nor is anyone counted who would run up, but sits out.
  coach.state.board.set_sitting_out(2, id_of(meet, "Tiana McKenzie"), true)
  _ = coach.press("f")
  expect coach.line_below() == "Team A has 4 open legs, and 1 reserve can run."
}

test "the reason is whole at 72 columns after any number of teams were filled" {
  (teams, younger, line) = each(
    (1, 2, "Filled: 1 team. Team B: 4 open legs, 3 can run, 2 more could run up."),
    (12, 20, "Filled: 12 teams. Team M: 4 open legs, 3 can run, 20 more could run up."),
    (26, 100, "Team 27: 4 open legs, 3 can run, 100 more could run up."),
  )

  var meet = Board.new()
  for at in 0..4 * teams + 3 + younger {
    _ = meet.add_athlete(Athlete {
      name: "Runner {at}",
      straight: 12,
      class: if at < younger { 3 } else { 2 },
    })
  }

  meet.add_race("Final", Category { class: 2 })
  for _ in 0..teams { meet.add_team(0) }
  var coach = Driver.at_teams(meet, (72, 15))
  _ = coach.press("F")
  expect coach.line_below() == line
}

// Tries everyone who wouldn't run up on every open leg of the first team, and returns the best
// time.
fn best_by_trying_all(meet: Board) -> Seconds? {
  lineup = meet.races[0].teams[0]
  open = Leg.all.first_where(leg => lineup.runner(leg) is none)
    else return predict(meet.squad, lineup).total?.time

  meet.squad.roll()
    .filter_map(id => {
      if plain_rules.is_up(meet.squad.athlete(id), meet.races[0].category) { return none }
      var tried = copy meet
      tried.place(0, Spot { team: 0, leg: open }, id) catch _ { return none }
      best_by_trying_all(tried)
    })
    .min()
}

test "no way to fill the open legs is faster, and it gives up only if there's none" (seed: u64) {
  var meet = samples.random_meet(seed, has_classes: each(false, true))
  best = best_by_trying_all(meet)
  fill_team(edit meet, 0, 0) catch _ {}
  expect predict(meet.squad, meet.races[0].teams[0]).total?.time == best
}

test "F fills from a baton too, and then has no open legs left to fill" {
  var coach = Driver.at_teams(samples.example_meet())
  _ = coach.press("{down}{page_down}\rF")
  expect coach.line_below() == "Filled: Team B 53.77 est"
  _ = coach.press("F")
  expect coach.line_below() == "This race has no open legs."
}
