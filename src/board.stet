// The squad and its races at one meet. Every change to a team goes through here.
import ./athlete { Athlete, Name, ZoneTime }
import ./category { Category, are_two_classes, is_eligible, is_running_up }
import ./obstacle { Obstacle, Refused, find_obstacle, has_other_class, mismatch }
import ./race { Race, Spot }
import ./squad { AthleteId, Pair, Squad }

pub type Board { pub readonly squad: Squad = Squad.new(), pub readonly races: List<Race> = [] }
  // Whoever has a leg or sits a race out is in the squad.
  claim every entered in @races { runners_are_in(entered, @squad) }

  // **Event limits.** Nobody's relays and other events add up to more than their limit.
  claim every id, runner in @squad.athletes {
    runner.other_events + @races.count(entered => entered.has(id)) <= runner.event_limit
  }

  // **Eligibility.** Everyone who has a leg is of a sex and a class that the race takes.
  claim every entered in @races {
    every id, runner in @squad.athletes {
      if entered.has(id) { is_eligible(runner, entered.category) }
    }
  }

  // **One class.** Nobody has legs in races of two classes.
  claim every one in @races {
    every other in @races {
      every id: AthleteId {
        if one.has(id) and other.has(id) { not are_two_classes(one.category, other.category) }
      }
    }
  }

spec fn runners_are_in(entered: Race, team: Squad) -> Bool {
  every id: AthleteId {
    if entered.has(id) or entered.sitting_out.has(id) { team.athletes.has(id) }
  }
}

// Only the runners of one race differ. The athletes, their times, the exchanges, who sits out and
// the other races are as they were.
pub spec fn only_runners_differ(before: Board, after: Board, race_at: Size) -> Bool {
  identical(after.squad, before.squad)
    and after.races.size == before.races.size
    and every at, was in before.races {
      now = after.races[at]
      now.name == was.name
        and now.category == was.category
        and identical(now.sitting_out, was.sitting_out)
        and now.teams.size == was.teams.size
        and (at == race_at or now.teams == was.teams)
    }
}

pub spec fn only_team_differs(before: Board, after: Board, race_at: Size, team: Size) -> Bool {
  race_at < before.races.size
    and only_runners_differ(before, after, race_at)
    and every other, runners in before.races[race_at].teams {
      other == team or after.races[race_at].teams[other] == runners
    }
}

// **Nobody else is touched.** The others' times and limits, and the exchanges among them, are as
// they were.
spec fn only_athlete_differs(before: Squad, after: Squad, id: AthleteId) -> Bool {
  (every other: AthleteId {
    other == id or after.athletes.get(other) == before.athletes.get(other)
  })
    and every pair: Pair {
      pair.giver == id
        or pair.receiver == id
        or after.zone_times.get(pair) == before.zone_times.get(pair)
    }
}

// Whether the rules let this athlete be given a leg in the race.
pub spec fn can_run(meet: Board, race_at: Size, id: AthleteId) -> Bool {
  runner = meet.squad.athletes.get(id) else return false
  entered = meet.races.get(race_at) else return false
  not entered.has(id)
    and is_eligible(runner, entered.category)
    and not entered.sitting_out.has(id)
    and runner.other_events + meet.races.count(each => each.has(id)) < runner.event_limit
    and every each in meet.races {
      not (each.has(id) and are_two_classes(each.category, entered.category))
    }
}

pub spec fn would_run_up(meet: Board, race_at: Size, id: AthleteId) -> Bool {
  runner = meet.squad.athletes.get(id) else return false
  entered = meet.races.get(race_at) else return false
  is_running_up(runner, entered.category)
}

// Whether a fill may use this athlete. Running up is for the coach to decide.
pub spec fn can_be_picked(meet: Board, race_at: Size, id: AthleteId) -> Bool {
  can_run(meet, race_at, id) and not would_run_up(meet, race_at, id)
}

// For someone who had no leg in the race, a change of its runners matters only if it gives them
// one.
pub proof fn can_still_run(before: Board, after: Board, race_at: Size) {
  require race_at < before.races.size and only_runners_differ(before, after, race_at)

  claim every id: AthleteId {
    before.races[race_at].has(id)
      or can_run(after, race_at, id)
        == (can_run(before, race_at, id) and not after.races[race_at].has(id))
  }

  claim every id: AthleteId {
    would_run_up(after, race_at, id) == would_run_up(before, race_at, id)
  }
}

pub spec fn able_reserves(meet: Board, race_at: Size) -> Int {
  meet.squad.athletes.keys().count(id => can_be_picked(meet, race_at, id))
}

pub spec fn able_to_run_up(meet: Board, race_at: Size) -> Int {
  meet.squad.athletes.keys()
    .count(id => can_run(meet, race_at, id) and would_run_up(meet, race_at, id))
}

pub data LimitTooLow { events: Int }

pub fn Board.new() -> Board { Board {} }

pub fn Board.relays(self, id: AthleteId) -> Size { @races.count(entered => entered.has(id)) }

pub fn Board.events(self, id: AthleteId) -> Int { @squad.athlete(id).other_events + @relays(id) }

pub fn Board.obstacle(self, race_at: Size, id: AthleteId) -> Obstacle? {
  claim (result is none) == can_run(self, race_at, id)

  if @races[race_at].has(id) { return :running }
  find_obstacle(id, @squad.athlete(id), @races[race_at], others: @races)
}

// Whether a leg in the race is, or would be, running up for this athlete.
pub fn Board.is_up(self, race_at: Size, id: AthleteId) -> Bool {
  claim result == would_run_up(self, race_at, id)

  @races[race_at].category.is_above(@squad.athlete(id))
}

// Returns everyone of the race's sex and classes who has no leg in it. Those who would run up come
// last, and each group is in the order of their names.
pub fn Board.reserves(self, race_at: Size) -> List<AthleteId> {
  claim every id: AthleteId { result.has(id) == is_listed(self, race_at, id) }

  listed = @squad.roll().filter(id => @is_reserve(race_at, id))
  listed.filter(id => not @is_up(race_at, id)) + listed.filter(id => @is_up(race_at, id))
}

fn Board.is_reserve(self, race_at: Size, id: AthleteId) -> Bool {
  claim result == is_listed(self, race_at, id)

  not @races[race_at].has(id) and @races[race_at].category.takes(@squad.athlete(id))
}

spec fn is_listed(meet: Board, race_at: Size, id: AthleteId) -> Bool {
  runner = meet.squad.athletes.get(id) else return false
  entered = meet.races.get(race_at) else return false
  is_eligible(runner, entered.category) and not entered.has(id)
}

// Counts those who aren't among the race's reserves only because their sex or class is blank.
pub fn Board.left_out_for_blanks(self, race_at: Size) -> Size {
  @squad.athletes.count((_, runner) => @races[race_at].category.is_missed_by_blank(runner))
}

// Returns the reserves who could be given a leg without running up.
pub fn Board.available(self, race_at: Size) -> List<AthleteId> {
  claim every id: AthleteId { result.has(id) == can_be_picked(self, race_at, id) }
  claim result.all_distinct(id => id) and result.size == able_reserves(self, race_at)

  roll = @squad.roll()
  spec ids = @squad.athletes.keys()
  proof permutation_distinct(roll, ids, id => id)
  proof permutation_filter(roll, ids, id => can_be_picked(self, race_at, id))
  able = roll.filter(id => @obstacle(race_at, id) is none and not @is_up(race_at, id))
  prove able == roll.filter(id => can_be_picked(self, race_at, id))
  able
}

// Counts the reserves who could be given a leg, but only by running up.
pub fn Board.could_run_up(self, race_at: Size) -> Size {
  claim result == able_to_run_up(self, race_at)

  @squad.athletes.keys().count(id => @is_up(race_at, id) and @obstacle(race_at, id) is none)
}

pub fn Board.add_athlete(edit self, take newcomer: Athlete) -> AthleteId {
  claim identical(@races, old @races) and identical(@squad.zone_times, old @squad.zone_times)
  claim if succeeds {
    not (old @squad).athletes.has(result)
      and @squad.athletes.get(result) == old newcomer
      and only_athlete_differs(old @squad, @squad, result)
  }

  @squad.add(newcomer)
}

pub fn Board.update_athlete(edit self, id: AthleteId, take changed: Athlete) {
  claim identical(@races, old @races) and identical(@squad.zone_times, old @squad.zone_times)
  claim only_athlete_differs(old @squad, @squad, id)
  claim if succeeds { @squad.athletes.get(id) == old changed }
  claim if fails { identical(self, old self) }

  events = changed.other_events + @relays(id)
  if events > changed.event_limit { fail LimitTooLow { events } }
  for entered in @races {
    if entered.has(id) and mismatch(changed, entered.category) is some(obstacle) {
      fail Refused { name: @squad.athlete(id).name, race_name: entered.name, obstacle }
    }
  }

  @squad.update(id, changed)
}

// Their legs become open.
pub fn Board.remove_athlete(edit self, id: AthleteId) {
  claim not @squad.athletes.has(id) and only_athlete_differs(old @squad, @squad, id)

  for at, edit entered in @races {
    invariant every done in @races[..at] { not done.has(id) and not done.sitting_out.has(id) }

    entered.withdraw(id)
  }

  @squad.remove(id)
}

pub fn Board.set_zone_time(edit self, pair: Pair, time: ZoneTime?) {
  claim identical(@races, old @races) and identical(@squad.athletes, old @squad.athletes)
  claim every other: Pair {
    @squad.zone_times.get(other)
      == if other == pair { time } else { (old @squad).zone_times.get(other) }
  }

  @squad.set_zone_time(pair, time)
}

pub fn Board.add_race(edit self, take name: Name, category: Category = Category {}) {
  @races.push(Race.new(name, category))
}

pub fn Board.update_race(edit self, race_at: Size, take name: Name, category: Category) {
  claim if fails { identical(self, old self) }
  claim if succeeds {
    @races[race_at].name == old name and @races[race_at].category == category
  }

  // It keeps the squad, every leg and who sits out.
  claim identical(@squad, old @squad) and @races.size == old @races.size
  claim every at, was in old @races {
    @races[at].teams == was.teams and identical(@races[at].sitting_out, was.sitting_out)
  }

  // It's refused only for someone who couldn't keep their leg.
  spec others = (old @races)[..race_at] + (old @races)[race_at + 1..]
  claim fails == any id, runner in old @squad.athletes {
    (old @races)[race_at].has(id)
      and (not is_eligible(runner, category) or has_other_class(others, id, category))
  }

  // A refusal names the race as it was named before.
  var changed = copy @races[race_at]
  changed.category = category
  check_runners(@squad, changed, others: @races[..race_at] + @races[race_at + 1..])

  @races[race_at].name = name
  @races[race_at].category = category
}

// Adds the copy straight after the original. It's one more event for each of its runners.
pub fn Board.copy_race(edit self, race_at: Size, take name: Name, category: Category) {
  claim if fails { identical(self, old self) }
  claim if succeeds { is_copied(old self, self, race_at, old name, category) }

  // It's refused only for someone who couldn't have their leg in the copy.
  claim fails == any id, runner in old @squad.athletes {
    (old @races)[race_at].has(id)
      and (not is_eligible(runner, category)
        or runner.other_events + (old @races).count(each => each.has(id)) >= runner.event_limit
        or has_other_class(old @races, id, category))
  }

  var added = copy @races[race_at]
  (added.name, added.category) = (name, category)
  check_runners(@squad, added, others: @races)

  prove every id: AthleteId { added.has(id) == @races[race_at].has(id) }
  prove every id, runner in @squad.athletes {
    if added.has(id) { is_eligible(runner, category) }
  }

  prove every id, _ in @squad.athletes {
    if added.has(id) { not has_other_class(@races, id, category) }
  }

  prove every each in @races {
    every id: AthleteId {
      if each.has(id) and added.has(id) { not are_two_classes(each.category, category) }
    }
  }

  @races.insert(race_at + 1, added)
}

// Fails for the first of the race's runners who can't have their leg, on top of those in `others`.
fn check_runners(squad: Squad, race: Race, others: [Race]) {
  for id, runner in squad.athletes {
    if race.has(id) and find_obstacle(id, runner, race, others) is some(obstacle) {
      fail Refused { name: runner.name, race_name: race.name, obstacle }
    }
  }
}

// **A copy adds one race and changes nothing else.** It has the original's teams and who sits out.
spec fn is_copied(before: Board, after: Board, race_at: Size, name: Str, wanted: Category) -> Bool {
  original = before.races.get(race_at) else return false
  added = after.races.get(race_at + 1) else return false
  identical(after.squad, before.squad)
    and identical(after.races[..race_at + 1], before.races[..race_at + 1])
    and identical(after.races[race_at + 2..], before.races[race_at + 1..])
    and added.name == name
    and added.category == wanted
    and added.teams == original.teams
    and identical(added.sitting_out, original.sitting_out)
}

pub fn Board.remove_race(edit self, race_at: Size) { @races.remove(race_at) }

pub fn Board.add_team(edit self, race_at: Size) { @races[race_at].add_team() }

pub fn Board.remove_team(edit self, race_at: Size, team: Size) { @races[race_at].remove_team(team) }

// Gives a reserve the leg. Whoever had it becomes a reserve.
pub fn Board.place(edit self, race_at: Size, spot: Spot, id: AthleteId) {
  claim succeeds == can_run(old self, race_at, id)
  claim if succeeds { @races[race_at].runner(spot) == id }
  claim only_team_differs(old self, self, race_at, spot.team)
  claim if succeeds {
    every leg in 0..4 {
      leg == Int(spot.leg)
        or @races[race_at].teams[spot.team].runners[leg]
          == (old @races)[race_at].teams[spot.team].runners[leg]
    }
  }

  claim if fails { identical(self, old self) }

  if @obstacle(race_at, id) is some(obstacle) {
    fail Refused { name: @squad.athlete(id).name, race_name: @races[race_at].name, obstacle }
  }

  @races[race_at].put(spot, id)
}

pub fn Board.open_leg(edit self, race_at: Size, spot: Spot) { @races[race_at].put(spot, none) }

pub fn Board.swap(edit self, race_at: Size, one: Spot, other: Spot) {
  @races[race_at].swap(one, other)
}

pub fn Board.set_sitting_out(edit self, race_at: Size, id: AthleteId, is_out: Bool) {
  require @squad.athletes.has(id)

  claim fails == (old @races)[race_at].has(id)
  claim if succeeds { @races[race_at].sitting_out.has(id) == is_out }
  claim every other: AthleteId {
    other == id
      or @races[race_at].sitting_out.has(other) == (old @races)[race_at].sitting_out.has(other)
  }

  if @races[race_at].has(id) {
    fail Refused {
      name: @squad.athlete(id).name,
      race_name: @races[race_at].name,
      obstacle: :running,
    }
  }

  @races[race_at].set_sitting_out(id, is_out)
}
