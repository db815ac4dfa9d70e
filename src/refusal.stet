// All the words for why someone can't have a leg. A new obstacle needs an arm in each match.
import ./form { Field, Problem }
import ./obstacle { Obstacle, Refused }

// For the line below the board, when a reserve can't be given a leg.
pub fn of_move(refused: Refused) -> Text {
  // The class comes before the name, since it's the end that gives way in a narrow window.
  if refused.obstacle is :other_class(class) {
    return "A leg in Class {class} bars {refused.name} from this race."
  }

  "{reason(refused)}."
}

// For the form of an athlete or a race, when someone couldn't keep a leg that they have.
pub fn of_edit(refused: Refused) -> Problem {
  field = field_to_mend(refused.obstacle)
  harm = if refused.obstacle is :other_class(_) {
    "would have legs in two classes"
  } else {
    "wouldn't be eligible for it by {field}"
  }

  Problem { field, message: "{refused.name} has a leg in {refused.race_name}, and {harm}." }
}

pub fn of_copy(refused: Refused) -> Problem {
  advice = if refused.obstacle == :at_limit { " Free a leg or raise the limit first." } else { "" }
  Problem { field: field_to_mend(refused.obstacle), message: "{reason(refused)}.{advice}" }
}

pub fn of_file(refused: Refused) -> Text { "in {refused.race_name}, {reason(refused)}" }

// Takes the place of a time in the list of reserves.
pub fn reserve_note(obstacle: Obstacle) -> Text {
  match obstacle {
    :sitting_out => "sits out"
    :at_limit => "at limit"
    :other_class(_) => "barred"
    :running | :wrong_sex | :wrong_class => panic("such an athlete isn't a reserve")
  }
}

fn reason(refused: Refused) -> Text {
  why: Text = match refused.obstacle {
    :running => "already runs in this race"
    :wrong_sex => "isn't of the sex that the race takes"
    :wrong_class => "isn't of a class that the race takes"
    :sitting_out => "is sitting this race out"
    :at_limit => "has no events left"
    :other_class(class) => "already has a leg in Class {class}"
  }

  "{refused.name} {why}"
}

// If no field would mend it, the cursor goes back to the first.
fn field_to_mend(obstacle: Obstacle) -> Field {
  match obstacle {
    :wrong_sex => :sex
    :wrong_class | :other_class(_) => :class
    :running | :sitting_out | :at_limit => :name
  }
}
