// The squad and its races at one meet. Every change to a team goes through here.
part board_reserves, board_spec

import ./athlete { Athlete, Name, ZoneTime }
import ./category { Category, are_two_classes, is_eligible, is_running_up }
import ./obstacle { Obstacle, Refused, find_obstacle, has_other_class, mismatch }
import ./race { Race, Spot }
import ./squad { AthleteId, Pair, Squad }

pub type Board { pub readonly squad: Squad = Squad.new(), pub readonly races: List<Race> = [] }
  // Whoever has a leg or sits a race out is in the squad.
  claim every race in @races { runners_are_in(race, @squad) }

  // **Event limits.** Nobody's relays and other events add up to more than their limit.
  claim every id, runner in @squad.athletes {
    runner.other_events + @races.count(race => race.has(id)) <= runner.event_limit
  }

  // **Eligibility.** Everyone who has a leg is of a sex and a class that the race takes.
  claim every race in @races {
    every id, runner in @squad.athletes {
      if race.has(id) { is_eligible(runner, race.category) }
    }
  }

  // **One class.** Nobody has legs in races of two classes.
  claim every one in @races {
    every other in @races {
      every id: AthleteId {
        if one.has(id) and other.has(id) { not are_two_classes(one.category, other.category) }
      }
    }
  }

pub data LimitTooLow { events: Int }

pub fn Board.new() -> Board { Board {} }

pub fn Board.relays(self, id: AthleteId) -> Size { @races.count(race => race.has(id)) }

pub fn Board.events(self, id: AthleteId) -> Int {
  claim @squad.athletes.get(id) is some(runner)
    and result == runner.other_events + @races.count(race => race.has(id))

  @squad.athlete(id).other_events + @relays(id)
}

pub fn Board.add_athlete(edit self, take newcomer: Athlete) -> AthleteId {
  claim identical(@races, old @races) and identical(@squad.zone_times, old @squad.zone_times)
  claim if succeeds {
    not (old @squad).athletes.has(result)
      and @squad.athletes.get(result) == old newcomer
      and only_athlete_differs(old @squad, @squad, result)
  }

  @squad.add(newcomer)
}

pub fn Board.update_athlete(edit self, id: AthleteId, take changed: Athlete) {
  claim identical(@races, old @races) and identical(@squad.zone_times, old @squad.zone_times)
  claim only_athlete_differs(old @squad, @squad, id)
  claim if succeeds { @squad.athletes.get(id) == old changed }
  claim if fails { identical(self, old self) }

  events = changed.other_events + @relays(id)
  if events > changed.event_limit { fail LimitTooLow { events } }
  for race in @races {
    if race.has(id) and mismatch(changed, race.category) is some(obstacle) {
      fail Refused { name: @squad.athlete(id).name, race_name: race.name, obstacle }
    }
  }

  @squad.update(id, changed)
}

// Their legs become open.
pub fn Board.remove_athlete(edit self, id: AthleteId) {
  claim not @squad.athletes.has(id) and only_athlete_differs(old @squad, @squad, id)

  for at, edit race in @races {
    invariant every done in @races[..at] { not done.has(id) and not done.sitting_out.has(id) }

    race.withdraw(id)
  }

  @squad.remove(id)
}

pub fn Board.set_zone_time(edit self, pair: Pair, time: ZoneTime?) {
  claim identical(@races, old @races) and identical(@squad.athletes, old @squad.athletes)
  claim every other: Pair {
    @squad.zone_times.get(other)
      == if other == pair { time } else { (old @squad).zone_times.get(other) }
  }

  @squad.set_zone_time(pair, time)
}

pub fn Board.add_race(edit self, take name: Name, category: Category = Category {}) {
  @races.push(Race.new(name, category))
}

pub fn Board.update_race(edit self, race_at: Size, take name: Name, category: Category) {
  claim if fails { identical(self, old self) }
  claim if succeeds {
    @races[race_at].name == old name and @races[race_at].category == category
  }

  // It keeps the squad, every leg and who sits out.
  claim identical(@squad, old @squad) and @races.size == old @races.size
  claim every at, was in old @races {
    @races[at].teams == was.teams and identical(@races[at].sitting_out, was.sitting_out)
  }

  // It's refused only for someone who couldn't keep their leg.
  spec others = (old @races)[..race_at] + (old @races)[race_at + 1..]
  claim fails == any id, runner in old @squad.athletes {
    (old @races)[race_at].has(id)
      and (not is_eligible(runner, category) or has_other_class(others, id, category))
  }

  // A refusal names the race as it was named before.
  var changed = copy @races[race_at]
  changed.category = category
  check_runners(@squad, changed, others: @races[..race_at] + @races[race_at + 1..])

  @races[race_at].name = name
  @races[race_at].category = category
}

// Adds the copy straight after the original. It's one more event for each of its runners.
pub fn Board.copy_race(edit self, race_at: Size, take name: Name, category: Category) {
  claim if fails { identical(self, old self) }
  claim if succeeds { is_copied(old self, self, race_at, old name, category) }

  // It's refused only for someone who couldn't have their leg in the copy.
  claim fails == any id, runner in old @squad.athletes {
    (old @races)[race_at].has(id)
      and (not is_eligible(runner, category)
        or runner.other_events + (old @races).count(race => race.has(id)) >= runner.event_limit
        or has_other_class(old @races, id, category))
  }

  var added = copy @races[race_at]
  (added.name, added.category) = (name, category)
  check_runners(@squad, added, others: @races)

  prove every id: AthleteId { added.has(id) == @races[race_at].has(id) }
  prove every id, runner in @squad.athletes {
    if added.has(id) { is_eligible(runner, category) }
  }

  prove every id, _ in @squad.athletes {
    if added.has(id) { not has_other_class(@races, id, category) }
  }

  prove every each in @races {
    every id: AthleteId {
      if each.has(id) and added.has(id) { not are_two_classes(each.category, category) }
    }
  }

  @races.insert(race_at + 1, added)
}

// Fails for the first of the race's runners who can't have their leg, on top of those in `others`.
fn check_runners(squad: Squad, race: Race, others: [Race]) {
  for id, runner in squad.athletes {
    if race.has(id) and find_obstacle(id, runner, race, others) is some(obstacle) {
      fail Refused { name: runner.name, race_name: race.name, obstacle }
    }
  }
}

pub fn Board.remove_race(edit self, race_at: Size) { @races.remove(race_at) }

pub fn Board.add_team(edit self, race_at: Size) { @races[race_at].add_team() }

pub fn Board.remove_team(edit self, race_at: Size, team: Size) { @races[race_at].remove_team(team) }

// Gives a reserve the leg. Whoever had it becomes a reserve.
pub fn Board.place(edit self, race_at: Size, spot: Spot, id: AthleteId) {
  claim succeeds == can_run(old self, race_at, id)
  claim if succeeds { @races[race_at].runner(spot) == id }
  claim only_team_differs(old self, self, race_at, spot.team)
  claim if succeeds {
    every leg in 0..4 {
      leg == Int(spot.leg)
        or @races[race_at].teams[spot.team].runners[leg]
          == (old @races)[race_at].teams[spot.team].runners[leg]
    }
  }

  claim if fails { identical(self, old self) }

  if @obstacle(race_at, id) is some(obstacle) {
    fail Refused { name: @squad.athlete(id).name, race_name: @races[race_at].name, obstacle }
  }

  @races[race_at].put(spot, id)
}

pub fn Board.open_leg(edit self, race_at: Size, spot: Spot) { @races[race_at].put(spot, none) }

pub fn Board.swap(edit self, race_at: Size, one: Spot, other: Spot) {
  @races[race_at].swap(one, other)
}

pub fn Board.set_sitting_out(edit self, race_at: Size, id: AthleteId, is_out: Bool) {
  require @squad.athletes.has(id)

  claim fails == (old @races)[race_at].has(id)
  claim if succeeds { @races[race_at].sitting_out.has(id) == is_out }
  claim every other: AthleteId {
    other == id
      or @races[race_at].sitting_out.has(other) == (old @races)[race_at].sitting_out.has(other)
  }

  if @races[race_at].has(id) {
    fail Refused {
      name: @squad.athlete(id).name,
      race_name: @races[race_at].name,
      obstacle: :running,
    }
  }

  @races[race_at].set_sitting_out(id, is_out)
}
