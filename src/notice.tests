// These check the times below the board, by reading the screen's text.
import random
import ./board { Board }
import ./driver { Driver, escape, right }
import ./lineup { Leg }
import ./prediction { predict }
import ./race { Spot, team_name }
import ./samples
import ./squad { Pair }

// What the coach should read for a team. Its label is worked out from what they have timed.
fn expected_time(meet: Board, team: Size) -> Text? {
  lineup = meet.races[0].teams[team]
  if lineup.open_legs() > 0 { return none }
  ids = lineup.runners.filter_map(runner => runner)
  is_timed = meet.squad.athlete(ids[0]).start is not none
    and meet.squad.athlete(ids[2]).bend is not none
    and [0, 1, 2].all(at => meet.squad.zone_times.has(Pair {
      giver: ids[at],
      receiver: ids[at + 1],
    }))

  time = predict(meet.squad, lineup).parts.sum(part => part?.time else panic("it's complete"))
  "{letter(team)} {time}{if is_timed { "" } else { " est" }}"
}

fn letter(team: Size) -> Text { team_name(team).trim_prefix("Team ") }

// Each team that changed has its old time, if it had one, and then its new one or "open". One with
// no time before or after is left out.
fn expected_times(before: Board, after: Board) -> List<Text> {
  var times = List<Text>()
  for team, lineup in after.races[0].teams {
    if lineup == before.races[0].teams[team] { continue }
    now = expected_time(after, team)
    if expected_time(before, team) is some(was) {
      times.append([was, now else "{letter(team)} open"])
    } else if now is some(time) {
      times.push(time)
    }
  }

  times
}

// Sets up a race whose last two teams are complete or nearly so, and brings the coach to where
// Enter would make a move in them. The last save may have failed.
fn before_a_move(seed: u64, size: (Int, Int)) -> Driver {
  var rng = random.new(seed)
  teams = [2, 27, 120][rng.below(3)]
  var meet = samples.varied_meet(edit rng, teams, 10)
  ids = meet.squad.roll()
  var spots = List.filled_by(8, at => Spot { team: teams - 2 + at / 4, leg: Leg.all[at % 4] })
  for at, spot in spots { meet.place(0, spot, ids[at]) }
  from = spots.remove(rng.below(8))
  to = spots[rng.below(7)]
  for spot in [to, spots[rng.below(7)]] {
    if rng.below(4) == 0 { meet.open_leg(0, spot) }
  }

  var coach = Driver.at_teams(meet, size)
  if rng.below(3) == 0 { coach.save_problem = "Can't save" }
  coach.go_to(from)
  _ = coach.press(if rng.below(4) == 0 { right } else { "\r" })
  coach.go_to(to)
  coach
}

fn Driver.go_to(edit self, spot: Spot) {
  (@state.cursor.team, @state.cursor.stage_at) = (spot.team, 2 * Int(spot.leg))
}

test "any move's preview and report have its times, whole and each with its own label" (
  seed: u64,
  extra_columns: u8,
) {
  size = (72 + Int(extra_columns), 15)
  var coach = before_a_move(seed, size)
  before = copy coach.state.board
  previews = coach.times_at_sizes([size, (72, 15)])
  coach.session.resize(size)
  _ = coach.press("\r")
  expect coach.state.board != before
  for times in previews + coach.times_at_sizes([size, (72, 15)]) {
    expect times == expected_times(before, coach.state.board)
  }
}

test "r reports just the team that loses its time" (seed: u64) {
  var coach = before_a_move(seed, (72, 15))
  before = copy coach.state.board
  _ = coach.press(escape)
  times = coach.times_after("r")
  expect times == expected_times(before, coach.state.board)
}

fn Driver.times_at_sizes(edit self, sizes: [(Int, Int)]) -> List<List<Text>> {
  sizes.map(size => {
    @session.resize(size)
    @times_after("")
  })
}

test "any fill's report has the teams that fit, in order, and counts the rest" (
  seed: u64,
  extra_columns: u8,
) {
  var rng = random.new(seed)
  teams = 1 + rng.below(7)
  is_short = rng.below(3) == 0
  before = samples.varied_meet(edit rng, if is_short { teams + 1 } else { teams }, 4 * teams)
  var coach = Driver.at_teams(before, (72 + Int(extra_columns), 15))
  _ = coach.press("F")
  filled = expected_times(before, coach.state.board)
  for columns in [72 + Int(extra_columns), 72 + rng.below(60), 72] {
    coach.session.resize((columns, 15))
    shown = coach.times_after("")
    line = coach.line_below()
    expect shown == filled.first_items(shown.size) and not line.contains("…")
    expect line.ends_with("{team_name(teams)} has 4 open legs, and 0 reserves can run.") == is_short
    if shown.size == teams {
      expect not line.contains("more")
      continue
    }

    count = count_text(shown.size, teams)
    expect line.contains(count)

    // The next team wouldn't fit.
    next = "{if shown.is_empty() { "" } else { ", " }}Team {filled[shown.size]}"
    expect line.size - count.size + next.size + count_text(shown.size + 1, teams).size > columns
  }
}

fn count_text(shown: Int, teams: Int) -> Text {
  if shown == teams { return "" }
  if shown == 0 { teams.with_noun("team", "teams") } else { ", and {teams - shown} more" }
}

test "the slowest times of two teams fit in the smallest window" {
  slow = prediction.Total { time: 259.75, is_estimate: true }
  changes = List.filled(2, Change { team: 119, before: slow, after: slow })
  times = "Team 120 259.75 est to 259.75 est, Team 120 259.75 est to 259.75 est"
  expect Notice.preview("Leg 1 Ann", changes).text(72) == "L…: {times}"
  expect Notice.preview("Leg 1 Ann", changes).text(70) == times
  expect Notice.moved(changes).text(72) == times
}
