import ./squad { AthleteId }

fn squad_of(athletes: [Athlete]) -> Squad {
  var team = Squad.new()
  for runner in athletes { _ = team.add(runner) }
  team
}

fn four() -> Squad {
  squad_of([
    Athlete { name: "Ann", straight: 12, bend: 12.3, start: 13.1, hand: :right },
    Athlete { name: "Bev", straight: 12.55, hand: :right },
    Athlete { name: "Cas", straight: 13, bend: 13.11, hand: :left },
    Athlete { name: "Dee", straight: 11.9 },
  ])
}

fn lineup_of(numbers: [Int; 4]) -> Lineup {
  var runners = Lineup {}
  for at, number in numbers { runners.runners[at] = AthleteId(number) }
  runners
}

fn pair_of(giver: Int, receiver: Int) -> Pair {
  Pair { giver: AthleteId(giver), receiver: AthleteId(receiver) }
}

fn Prediction.summary(self) -> Text {
  @parts
    .map(part => if part is some(known) { "{known.time} {known.basis}" } else { "open" })
    .join(", ")
}

test "a prediction, worked by hand" {
  var team = four()

  // Flying, they'd take 2.4 + 1.255 seconds through the zone, which rounds to 3.66.
  team.set_zone_time(pair_of(0, 1), 3.8)
  predicted = predict(team, lineup_of([0, 1, 2, 3]))
  expect predicted.summary()
    == "13.10 timed, 0.14 timed, 12.55 timed, 0.60 estimate, 13.11 timed, 0.50 estimate, 11.90 timed"
  expect predicted.total == Total { time: 51.9, is_estimate: true }
}

test "a missing bend comes from the straight, and a missing start from the bend" {
  team = four()
  expect run_part(team.athlete(AthleteId(1)), :bend) == Part { time: 12.8, basis: :estimate }
  expect run_part(team.athlete(AthleteId(1)), :start) == Part { time: 13.7, basis: :estimate }
  expect run_part(team.athlete(AthleteId(2)), :start) == Part { time: 14.01, basis: :estimate }
}

test "a very good exchange gains time" {
  var team = four()
  team.set_zone_time(pair_of(0, 3), 3.5)
  expect exchange_part(team, pair_of(0, 3), :first) == Part { time: -0.09, basis: :timed }
}

test "a time says nothing about the same two in the other order, or once it's erased" {
  var team = four()
  team.set_zone_time(pair_of(0, 3), 3.5)
  expect exchange_part(team, pair_of(3, 0), :second) == Part { time: 0.4, basis: :estimate }
  team.set_zone_time(pair_of(0, 3), none)
  expect exchange_part(team, pair_of(0, 3), :first) == Part { time: 0.4, basis: :estimate }
}

test "a team with an open leg has parts, but no total" {
  var runners = lineup_of([0, 1, 2, 3])
  runners.runners[1] = none
  predicted = predict(four(), runners)
  expect predicted.summary()
    == "13.10 timed, open, open, open, 13.11 timed, 0.50 estimate, 11.90 timed"
  expect predicted.total is none
}
