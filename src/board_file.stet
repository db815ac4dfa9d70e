// The board as JSON. The file names athletes, so that a person can read it and edit it.
import json { Json }
import ./athlete { Athlete, Class, Name, Sex, ZoneTime, name_key }
import ./board { Board }
import ./category { Category }
import ./lineup { Leg, Lineup }
import ./obstacle { Refused }
import ./race { Race, Spot }
import ./refusal
import ./squad { AthleteId, Pair, Squad }

data SavedBoard {
  athletes: List<Athlete>,
  exchanges: List<SavedExchange> = [],
  races: List<SavedRace> = [],
}

data SavedExchange { giver: Name, receiver: Name, zone_time: ZoneTime }

data SavedRace {
  name: Name,
  sex: Sex? = none,
  class: Class? = none,
  teams: List<[Name?; 4]>,
  sitting_out: List<Name> = [],
}

SavedBoard is Json { is_saved = true }

pub data Invalid { reason: Text }

pub fn encode(meet: Board) -> Text {
  claim never panics

  squad = meet.squad
  saved = SavedBoard {
    athletes: squad.athletes.values(),
    exchanges: squad.zone_times.map((pair, zone_time) => SavedExchange {
      giver: squad.athlete(pair.giver).name,
      receiver: squad.athlete(pair.receiver).name,
      zone_time,
    }),
    races: meet.races.map(race => saved_race(squad, race)),
  }

  "{json.pretty(json.encode(saved))}\n"
}

fn saved_race(squad: Squad, race: Race) -> SavedRace {
  SavedRace {
    name: race.name,
    sex: race.category.sex,
    class: race.category.class,
    teams: race.teams.map(lineup => runner_names(squad, lineup)),
    sitting_out: race.sitting_out.map(id => copy squad.athlete(id).name),
  }
}

fn runner_names(squad: Squad, lineup: Lineup) -> [Name?; 4] {
  var names: [Name?; 4] = [none, none, none, none]
  for leg in Leg.all {
    if lineup.runner(leg) is some(id) { names[Int(leg)] = squad.athlete(id).name }
  }

  names
}

// Everything is entered again through the board, so a file that was edited by hand has to keep the
// same rules as the coach does.
pub fn decode(bytes: [u8]) -> Board {
  saved = json.decode_saved<SavedBoard>(bytes) catch e { fail Invalid { reason: describe(e) } }
  var meet = Board.new(), ids = Map<Text, AthleteId>()
  for runner in saved.athletes {
    ids[name_key(runner.name)] = meet.add_athlete(runner) catch _ {
      fail Invalid { reason: "two athletes are named {runner.name}" }
    }
  }

  for exchange in saved.exchanges { enter_exchange(edit meet, ids, exchange) }
  for race in saved.races {
    enter_race(edit meet, ids, race) catch Refused(refused) {
      fail Invalid { reason: refusal.of_file(refused) }
    }
  }

  meet
}

// The error's own text is meant for a log, and has * in place of a field that was misspelled.
fn describe(mistake: json.Error) -> Text {
  if mistake.path.is_empty() { "{mistake}" } else { "\"{mistake.path}\": {mistake.reason}" }
}

fn id_of(ids: Map<Text, AthleteId>, name: Str) -> AthleteId {
  ids.get(name_key(name)) else fail Invalid { reason: "no athlete is named {name}" }
}

fn enter_exchange(edit meet: Board, ids: Map<Text, AthleteId>, saved: SavedExchange) {
  pair = Pair { giver: id_of(ids, saved.giver), receiver: id_of(ids, saved.receiver) }
  if pair.giver == pair.receiver {
    fail Invalid { reason: "{saved.giver} is on both sides of an exchange" }
  }

  if meet.squad.zone_times.has(pair) {
    fail Invalid { reason: "{saved.giver} to {saved.receiver} has two times" }
  }

  meet.set_zone_time(pair, saved.zone_time)
}

fn enter_race(edit meet: Board, ids: Map<Text, AthleteId>, saved: SavedRace) {
  race_at = meet.races.size
  meet.add_race(saved.name, Category { sex: saved.sex, class: saved.class })
  for name in saved.sitting_out { meet.set_sitting_out(race_at, id_of(ids, name), true) }
  for team, names in saved.teams {
    if team > 0 { meet.add_team(race_at) }  // A new race already has its first.
    for leg in Leg.all {
      if names[Int(leg)] is some(name) { meet.place(race_at, Spot { team, leg }, id_of(ids, name)) }
    }
  }
}
