// Why someone can't have a leg. Placing a runner, editing a race and copying one all ask here.
import ./athlete { Athlete, Class }
import ./category { Category, are_two_classes, is_eligible }
import ./race { Race }
import ./squad { AthleteId }

// Why an athlete can't have a leg in a race. refusal.stet has the words for each.
pub type Obstacle = running | wrong_sex | wrong_class | sitting_out | at_limit | other_class(Class)

// A change would give this athlete a leg in this race, or leave them with one, that they can't
// have.
pub data Refused { name: Text, race_name: Text, obstacle: Obstacle }

// Returns the first thing that keeps the athlete from having a leg in the race, on top of any that
// they have in `others`. The race needn't be on the board, and they may have that leg already.
pub fn find_obstacle(id: AthleteId, runner: Athlete, race: Race, others: [Race]) -> Obstacle? {
  claim (result is none)
    == (is_eligible(runner, race.category)
      and not race.sitting_out.has(id)
      and runner.other_events + others.count(other => other.has(id)) < runner.event_limit
      and not has_other_class(others, id, race.category))

  if mismatch(runner, race.category) is some(wrong) { return wrong }
  if race.sitting_out.has(id) { return :sitting_out }
  events = runner.other_events + others.count(other => other.has(id))
  if events >= runner.event_limit { return :at_limit }
  :other_class(try other_class(others, id, race.category))
}

// Returns the obstacle, if any, that's in the athlete's own sex or class.
pub fn mismatch(runner: Athlete, wanted: Category) -> Obstacle? {
  claim (result is none) == is_eligible(runner, wanted)

  if wanted.takes(runner) { return none }
  if wanted.takes_sex(runner.sex) { :wrong_class } else { :wrong_sex }
}

// Returns the class of a leg that bars the athlete from a race of this category.
fn other_class(races: [Race], id: AthleteId, wanted: Category) -> Class? {
  claim (result is not none) == has_other_class(races, id, wanted)
  claim if result is some(class) {
    wanted.class != class and any race in races { race.has(id) and race.category.class == class }
  }

  own = try wanted.class
  for race in races {
    if race.category.class is some(class) and class != own and race.has(id) { return class }
  }

  none
}

pub spec fn has_other_class(races: [Race], id: AthleteId, wanted: Category) -> Bool {
  any race in races { race.has(id) and are_two_classes(race.category, wanted) }
}
