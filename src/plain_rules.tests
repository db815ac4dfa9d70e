// The rules of sex and class as the coach gave them, without the program's own helpers.
import ./athlete { Athlete }
import ./board { Board }
import ./category { Category }
import ./race { Race }
import ./squad { AthleteId }

pub fn is_up(runner: Athlete, wanted: Category) -> Bool {
  wanted.class is some(class) and runner.class is some(own) and own - class == 1
}

pub fn fits(runner: Athlete, wanted: Category) -> Bool {
  if wanted.sex is some(sex) and runner.sex != sex { return false }
  wanted.class is none or wanted.class == runner.class or is_up(runner, wanted)
}

pub fn has_leg(race: Race, id: AthleteId) -> Bool {
  race.teams.any(lineup => lineup.runners.has(some(id)))
}

// The category of each race in which the athlete has a leg.
pub fn entries(races: [Race], id: AthleteId) -> List<Category> {
  races.filter(race => has_leg(race, id)).map(race => race.category)
}

pub fn may_run_all(runner: Athlete, categories: [Category]) -> Bool {
  categories.all(wanted => fits(runner, wanted))
    and Set.of(categories.filter_map(wanted => wanted.class)).size <= 1
}

pub fn may_be_placed(meet: Board, race: Race, id: AthleteId) -> Bool {
  runner = meet.squad.athlete(id)
  so_far = entries(meet.races, id)
  not race.sitting_out.has(id)
    and not has_leg(race, id)
    and runner.other_events + so_far.size < runner.event_limit
    and may_run_all(runner, so_far + [race.category])
}
