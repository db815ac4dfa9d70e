import random
import ./fill
import ./plain_rules
import ./race { Race, Spot }
import ./samples { id_of, pair_of, with_jodi_ann_up }

test "a card has the parts, the pairs to drill and the reserves who can run" {
  var meet = samples.one_team()
  meet.set_zone_time(pair_of(meet, "Bev", "Cas"), 4.8)
  meet.set_sitting_out(0, id_of(meet, "Eve"), true)
  meet.add_team(0)
  expect all_cards(meet) == [
    """
      Class 2: Team A
      ===============
      1 start     Ann               right hand     timed  13.10
        baton     3.80 in the zone                 timed  +0.14
      2 straight  Bev               left hand      timed  12.55
        baton     4.80 in the zone                 timed  +0.99
      3 bend      Cas               right hand     timed  13.11
        baton     never practiced               estimate  +0.50
      4 straight  Dee               left hand      timed  11.90
      Predicted                                 estimate  52.29

      Pairs to drill
        [ ] Cas to Dee (right hand to left): never practiced
        [ ] Bev to Cas (left hand to right): loses 0.99

      Reserves
        Fay

      """,
  ]
}

test "a timed pair is drilled once it loses more than two tenths, the worst first" {
  var meet = samples.one_team()
  meet.set_zone_time(pair_of(meet, "Bev", "Cas"), 4.01)
  meet.set_zone_time(pair_of(meet, "Cas", "Dee"), 3.99)
  expect all_cards(meet)[0].contains("Pairs to drill\n  None\n")
  expect not all_cards(meet)[0].contains("estimate")

  meet.set_zone_time(pair_of(meet, "Bev", "Cas"), 4.02)
  meet.set_zone_time(pair_of(meet, "Cas", "Dee"), 4.1)
  expect drills(meet.squad, meet.races[0].teams[0]).map(drill => drill.part.time) == [0.31, 0.21]
}

test "a card's title has its race's sex and class" {
  var meet = Board.new()
  id = meet.add_athlete(athlete.Athlete { name: "Ann", straight: 12, sex: :girl, class: 2 })
  meet.add_race("Final", Category { sex: :girl, class: 2 })
  meet.place(0, Spot { team: 0, leg: :first }, id)
  expect all_cards(meet)[0].starts_with("Final: Team A (girls, Class 2)\n{"=".repeat(30)}\n")
}

test "an unfinished team has a card, with no total" {
  var meet = samples.one_team()
  meet.open_leg(0, Spot { team: 0, leg: :third })
  expect all_cards(meet)[0].contains("Predicted   1 leg open\n\nPairs to drill\n  None so far\n")
}

// Works out who could be given a leg, without the board's own helpers.
fn able_names(meet: Board, race: Race) -> List<Text> {
  meet.squad.athletes
    .filter_map((id, runner) => {
      if not plain_rules.may_be_placed(meet, race, id) { return none }
      (plain_rules.is_up(runner, race.category), "{runner.name}")
    })
    .sorted()
    .map(((is_up, name)) => if is_up { "{name} (up)" } else { name })
}

fn pair_names(squad: Squad, pair: Pair) -> Text {
  "{squad.athlete(pair.giver).name} to {squad.athlete(pair.receiver).name}"
}

test "each card has its own race, letter, pairs and reserves" (seed: u64) {
  var meet = samples.random_meet(seed, has_classes: each(false, true))
  meet.add_race("Open")
  for race_at in 0..3 {
    meet.update_race(race_at, "Class {race_at}", meet.races[race_at].category)
    meet.add_team(race_at)
    fill.fill_team(edit meet, race_at, 2 - race_at) catch _ {}
  }

  var printed = all_cards(meet)
  for race in meet.races {
    able = able_names(meet, race)
    for team, lineup in race.teams {
      if lineup.open_legs() == 4 { continue }
      text = printed.remove(0)
      [top, pairs, reserves] = text.split_text("\n\n").list() else panic("a card has three parts")
      expect top.starts_with("{race.name}: Team {["A", "B", "C"][team]}{race.category.suffix()}\n")
      expect pairs.lines()
          .filter_map(line => "{(try line.strip_prefix("  [ ] ")).cut_text(" (").0}")
        == drills(meet.squad, lineup).map(drill => pair_names(meet.squad, drill.pair))
      expect reserves.words().list().join(" ")
        == "Reserves {if able.is_empty() { "None" } else { able.join(", ") }}"
    }
  }

  expect printed.is_empty()
}

test "a card's reserves are broken into lines only between names" {
  expect all_cards(samples.example_meet())[0].ends_with("""
    Reserves
      Jodi-Ann Clarke, Kemesha Brown, Latoya Henry, Monique Palmer,
      Shanice Gordon, Tiana McKenzie

    """)
}

test "each line of reserves has whole names, in order, and as many as fit" (seed: u64) {
  var rng = random.new(seed)
  names = List.filled_by(1 + rng.below(12), number => {
    word = ["Jo ", "Shelly-Ann ", "Zoë ", "陸上"][rng.below(4)]
    "{word.repeat(1 + rng.below([2, 25][rng.below(2)]))}{number}"
  })

  printed = name_list(names)
  var done = 0
  for line in printed.lines() {
    count = line.split_text(", ").size
    expect line == line_of(names, done, count)
    expect count == 1 or tui.display_width(line) <= 72
    expect done + count == names.size or tui.display_width(line_of(names, done, count + 1)) > 72
    done += count
  }

  expect done == names.size
}

fn line_of(names: [Text], first: Size, count: Size) -> Text {
  end = first + count
  "  {names[first..end].join(", ")}{if end < names.size { "," } else { "" }}"
}

test "someone who is barred isn't on the card" {
  var meet = with_jodi_ann_up()
  samples.place(edit meet, 2, 0, :first, "Kemesha Brown")
  card = all_cards(meet)[2]
  expect card.starts_with("Class 3 Girls")
    and card.contains("Tiana")
    and not card.contains("Jodi-Ann")
}
