import ./race { Spot }
import ./samples { id_of, pair_of }

fn Prediction.summary(self) -> Text {
  @parts
    .map(part => if part is some(known) { "{known.time} {known.basis}" } else { "open" })
    .join(", ")
}

test "a prediction, worked by hand" {
  var meet = samples.one_team()

  // Flying, they'd take 2.4 + 1.255 seconds through the zone, which rounds to 3.66.
  meet.set_zone_time(pair_of(meet, "Ann", "Bev"), 3.8)
  predicted = predict(meet.squad, meet.races[0].teams[0])
  expect predicted.summary()
    == "13.10 timed, 0.14 timed, 12.55 timed, 0.60 estimate, 13.11 timed, 0.50 estimate, 11.90 timed"
  expect predicted.total == Total { time: 51.9, is_estimate: true }
}

test "a missing bend comes from the straight, and a missing start from the bend" {
  meet = samples.one_team()
  bev = meet.squad.athlete(id_of(meet, "Bev"))
  cas = meet.squad.athlete(id_of(meet, "Cas"))
  expect run_part(bev, :bend) == Part { time: 12.8, basis: :estimate }
  expect run_part(bev, :start) == Part { time: 13.7, basis: :estimate }
  expect run_part(cas, :start) == Part { time: 14.01, basis: :estimate }
}

test "a very good exchange gains time" {
  var meet = samples.one_team()
  ann_to_dee = pair_of(meet, "Ann", "Dee")
  meet.set_zone_time(ann_to_dee, 3.5)
  expect exchange_part(meet.squad, ann_to_dee, :first) == Part { time: -0.09, basis: :timed }
}

test "a time says nothing about the same two in the other order, or once it's erased" {
  var meet = samples.one_team()
  ann_to_dee = pair_of(meet, "Ann", "Dee")
  meet.set_zone_time(ann_to_dee, 3.5)
  expect exchange_part(meet.squad, pair_of(meet, "Dee", "Ann"), :second)
    == Part { time: 0.4, basis: :estimate }
  meet.set_zone_time(ann_to_dee, none)
  expect exchange_part(meet.squad, ann_to_dee, :first) == Part { time: 0.4, basis: :estimate }
}

test "a team with an open leg has parts, but no total" {
  var meet = samples.one_team()
  meet.open_leg(0, Spot { team: 0, leg: :second })
  predicted = predict(meet.squad, meet.races[0].teams[0])
  expect predicted.summary()
    == "13.10 timed, open, open, open, 13.11 timed, 0.50 estimate, 11.90 timed"
  expect predicted.total is none
}
