// Meets for the tests to start from.
import random
import ./athlete { Athlete, Class, Hand, RunTime, Seconds, Sex }
import ./board { Board }
import ./board_file
import ./category { Category }
import ./lineup { Leg }
import ./race { Spot }
import ./squad { AthleteId, Pair }

pub fn id_of(meet: Board, name: Str) -> AthleteId {
  meet.squad.find(name) else panic("{name} isn't in the squad")
}

pub fn pair_of(meet: Board, giver: Str, receiver: Str) -> Pair {
  Pair { giver: id_of(meet, giver), receiver: id_of(meet, receiver) }
}

pub fn place(edit meet: Board, race_at: Size, team: Size, leg: Leg, name: Str) {
  meet.place(race_at, Spot { team, leg }, id_of(meet, name))
}

// Returns the names on a team's legs, with a dash for one that's open.
pub fn names(meet: Board, race_at: Size, team: Size) -> Text {
  meet.races[race_at].teams[team].runners
    .map(runner => if runner is some(id) { "{meet.squad.athlete(id).name}" } else { "-" })
    .join(" ")
}

pub const example_file: Str = embed "../example/board.json"

pub fn example_meet() -> Board { board_file.decode(example_file) }

// The example, with a first race whose runners all have an event left. Its Team B has two open
// legs, and Latoya sits out.
pub fn heat_meet() -> Board {
  var meet = example_meet()
  for leg in Leg.all { meet.open_leg(0, Spot { team: 0, leg }) }
  for at, name in ["Jodi-Ann Clarke", "Alecia Grant", "Brianna Campbell", "Deandra Williams"] {
    place(edit meet, 0, 0, Leg.all[at], name)
  }

  place(edit meet, 0, 1, :first, "Kemesha Brown")
  place(edit meet, 0, 1, :second, "Monique Palmer")
  meet.set_sitting_out(0, id_of(meet, "Latoya Henry"), true)
  meet
}

// The example with sexes and classes, a boy, an athlete with neither, and a race for Class 3.
pub fn classed_meet() -> Board {
  var meet = example_meet()
  for id in meet.squad.roll() {
    runner = meet.squad.athlete(id)
    class: Class = match runner.name[..] {
      "Monique Palmer" => 1
      "Jodi-Ann Clarke" | "Kemesha Brown" => 3
      "Tiana McKenzie" => 4
      else => 2
    }

    meet.update_athlete(id, Athlete { ..runner, sex: :girl, class })
  }

  _ = meet.add_athlete(Athlete { name: "Andre Scott", straight: 11.2, sex: :boy, class: 2 })
  _ = meet.add_athlete(Athlete { name: "Zoe Lee", straight: 11.9 })
  meet.update_race(0, "Class 2 Girls", Category { sex: :girl, class: 2 })
  meet.update_race(1, "Open Girls", Category { sex: :girl })
  meet.add_race("Class 3 Girls", Category { sex: :girl, class: 3 })
  meet
}

pub const jodi_ann = "Jodi-Ann Clarke"

// Jodi-Ann is of Class 3, and leads off Team B of Class 2 Girls.
pub fn with_jodi_ann_up() -> Board {
  var meet = classed_meet()
  place(edit meet, 0, 1, :first, jodi_ann)
  meet
}

// Six athletes, and one race with an empty team. Only Ann to Bev has been timed.
pub fn empty_teams() -> Board {
  var meet = Board.new()
  for runner in [
    Athlete { name: "Ann", straight: 12, bend: 12.3, start: 13.1, hand: :right },
    Athlete { name: "Bev", straight: 12.55, hand: :right },
    Athlete { name: "Cas", straight: 13, bend: 13.11, hand: :left },
    Athlete { name: "Dee", straight: 11.9 },
    Athlete { name: "Eve", straight: 13.2, bend: 13.4, start: 14, event_limit: 1 },
    Athlete { name: "Fay", straight: 14 },
  ] {
    _ = meet.add_athlete(runner)
  }

  meet.set_zone_time(pair_of(meet, "Ann", "Bev"), 3.8)
  meet.add_race("Class 2")
  meet
}

// The same, with Ann, Bev, Cas and Dee in the team.
pub fn one_team() -> Board {
  var meet = empty_teams()
  for at, name in ["Ann", "Bev", "Cas", "Dee"] {
    meet.place(0, Spot { team: 0, leg: Leg.all[at] }, id_of(meet, name))
  }

  meet
}

fn run_time(edit rng: random.Rng, spread: Int) -> RunTime {
  Seconds.units(1200 + rng.below(spread))
}

// Most are girls of Class 2 or 3, so that many athletes are eligible for more than one race.
pub fn random_category(edit rng: random.Rng) -> Category {
  sexes: [Sex?; 8] = [none, :boy, :girl, :girl, :girl, :girl, :girl, :girl]
  classes: [Class?; 10] = [none, 1, 2, 2, 2, 2, 3, 3, 3, 4]
  Category { sex: sexes[rng.below(8)], class: classes[rng.below(10)] }
}

// Two races of two teams, with some legs taken. A small spread makes many ties, and a large one
// makes stars who are the best choice for several legs at once.
pub fn random_meet(seed: u64, has_classes: Bool = false) -> Board {
  var rng = random.new(seed), meet = Board.new()
  spread = [2, 40, 400][rng.below(3)]
  for number in 0..(if has_classes { 9 } else { 3 }) + rng.below(8) {
    Category { sex, class } = if has_classes { random_category(edit rng) } else { Category {} }
    _ = meet.add_athlete(Athlete {
      name: "Runner {number}",
      straight: run_time(edit rng, spread),
      bend: if rng.below(4) > 0 { run_time(edit rng, spread) } else { none },
      start: if rng.below(4) > 0 { run_time(edit rng, spread) } else { none },
      hand: Hand.all[rng.below(3)],
      event_limit: 2 + rng.below(3),
      other_events: rng.below(3),
      sex,
      class,
    })
  }

  ids = meet.squad.roll()
  for giver in ids {
    for receiver in ids {
      if giver == receiver or rng.below(2) == 0 { continue }
      meet.set_zone_time(Pair { giver, receiver }, Seconds.units(370 + rng.below(spread)))
    }
  }

  for race_at in 0..2 {
    meet.add_race("Race", if has_classes { random_category(edit rng) } else { Category {} })
    meet.add_team(race_at)
    meet.set_sitting_out(race_at, ids[0], rng.below(4) == 0)
    for _ in 0..rng.below(if has_classes { 12 } else { 5 }) {
      spot = Spot { team: rng.below(2), leg: Leg.all[rng.below(4)] }
      meet.place(race_at, spot, ids[rng.below(ids.size)]) catch _ {}
    }
  }

  meet
}

// One race with no runners yet. Most runs and exchanges are timed, so that some teams' times are
// estimates and some aren't. Names may be long, and times may be over 100 seconds.
pub fn varied_meet(edit rng: random.Rng, teams: Size, athletes: Size) -> Board {
  var meet = Board.new()
  spread = [40, 400, 4800][rng.below(3)]
  for number in 0..athletes {
    word = ["Jo ", "Shelly-Ann ", "Zoë ", "陸上"][rng.below(4)]
    _ = meet.add_athlete(Athlete {
      name: "{word.repeat(1 + rng.below(8))}{number}",
      straight: run_time(edit rng, spread),
      bend: if rng.below(8) > 0 { run_time(edit rng, spread) } else { none },
      start: if rng.below(8) > 0 { run_time(edit rng, spread) } else { none },
    })
  }

  ids = meet.squad.roll()
  for giver in ids {
    for receiver in ids {
      if giver == receiver or rng.below(6) == 0 { continue }
      meet.set_zone_time(Pair { giver, receiver }, Seconds.units(370 + rng.below(100)))
    }
  }

  meet.add_race("Race")
  for _ in 1..teams { meet.add_team(0) }
  meet
}
