import ./samples

const ann_and_bev =
  `"athletes": [{"name": "Ann", "straight": 12, "event_limit": 1}, {"name": "Bev", "straight": 13}]`

fn problem_with(text: Str) -> Text {
  _ = decode(text) catch e { return e.reason }
  "accepted"
}

fn race_of(teams: Str) -> Text { "\{\"name\": \"Open\", \"teams\": [{teams}]}" }

fn problem_with_races(races: Str) -> Text { problem_with("\{{ann_and_bev}, \"races\": [{races}]}") }

test "a board reads back as it was" (seed: u64) {
  meet = samples.random_meet(seed, has_classes: each(false, true))
  expect decode(encode(meet)) == meet
}

test "any athlete reads back as they were" (runner: Athlete) {
  var meet = Board.new()
  _ = meet.add_athlete(runner)
  expect decode(encode(meet)) == meet
}

test "a file can't break the rules for teams" {
  ann_leads = `["Ann", null, null, null]`
  expect problem_with_races(race_of(ann_leads)) == "accepted"
  expect problem_with_races(race_of(`["Ann", "Bev", "ann", null]`))
    == "in Open, Ann already runs in this race"
  expect problem_with_races(race_of("{ann_leads}, {ann_leads}"))
    == "in Open, Ann already runs in this race"
  expect problem_with_races("{race_of(ann_leads)}, {race_of(ann_leads)}")
    == "in Open, Ann has no events left"
  expect problem_with_races(race_of(`["Zed", null, null, null]`)) == "no athlete is named Zed"
}

test "a file can't give a leg to someone who sits that race out" {
  sits_out = `{"name": "Open", "teams": [["Ann", null, null, null]], "sitting_out": ["ann"]}`
  expect problem_with_races(sits_out) == "in Open, Ann is sitting this race out"
}

test "an exchange needs two athletes and one time" {
  timed = `{"giver": "Ann", "receiver": "Bev", "zone_time": 3.9}`
  expect problem_with("\{{ann_and_bev}, \"exchanges\": [{timed}, {timed}]}")
    == "Ann to Bev has two times"
  expect problem_with("\{{ann_and_bev}, \"exchanges\": [{timed.replace("Bev", "Ann")}]}")
    == "Ann is on both sides of an exchange"
}

test "an athlete is checked as in the form, and nothing is rounded or dropped" {
  (from, to, reason) = each(
    ("Bev", "ANN", "two athletes are named ANN"),
    ("Bev", " ", "athletes[1].name"),
    ("12", "12.345", "athletes[0].straight"),
    ("12", "1.2", "athletes[0].straight"),
    ("13", `13, "other_events": 3`, "over the event limit"),
    ("13", `13, "sex": "x"`, "athletes[1].sex"),
    ("13", `13, "class": 0`, "athletes[1].class"),
    ("13", `13, "class": 5`, "athletes[1].class"),
    ("13", `13, "class": 2.5`, "athletes[1].class"),
    ("13", `13, "height": 150`, "isn't known to this version"),
  )
  expect problem_with("\{{ann_and_bev.replace(from, to)}}").contains(reason)
}

test "a race's sex and class are checked as in the form" {
  (field, value) = each(("sex", `"x"`), ("class", "0"), ("class", "5"), ("class", "2.5"))
  race = "\{\"name\": \"Open\", \"teams\": [], \"{field}\": {value}}"
  expect problem_with_races(race).contains("races[0].{field}")
}
