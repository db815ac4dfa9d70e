// Whom a race is for.
import ./athlete { Athlete, Class, Sex }

// A blank takes anyone.
pub data Category { sex: Sex? = none, class: Class? = none }

// **Who is eligible,** with each pair of classes written out. Only claims use this.
pub spec fn is_eligible(runner: Athlete, wanted: Category) -> Bool {
  (wanted.sex is none or runner.sex == wanted.sex)
    and (wanted.class is none or runner.class == wanted.class or is_running_up(runner, wanted))
}

pub spec fn is_running_up(runner: Athlete, wanted: Category) -> Bool {
  (wanted.class == 1 and runner.class == 2)
    or (wanted.class == 2 and runner.class == 3)
    or (wanted.class == 3 and runner.class == 4)
}

pub spec fn are_two_classes(one: Category, other: Category) -> Bool {
  one.class is not none and other.class is not none and one.class != other.class
}

pub fn Category.takes(self, runner: Athlete) -> Bool {
  claim result == is_eligible(runner, self)

  @takes_sex(runner.sex) and @takes_class(runner.class)
}

// Whether the athlete would be running up in such a race.
pub fn is_up(runner: Athlete, wanted: Category) -> Bool {
  claim result == is_running_up(runner, wanted)

  wanted.class is some(oldest) and runner.class is some(own) and own == oldest + 1
}

// Whether the race doesn't take the athlete, but could once their blanks were filled in.
pub fn Category.is_missed_by_blank(self, runner: Athlete) -> Bool {
  not @takes(runner)
    and (runner.sex is none or @takes_sex(runner.sex))
    and (runner.class is none or @takes_class(runner.class))
}

pub fn Category.takes_sex(self, sex: Sex?) -> Bool { @sex is none or @sex == sex }

fn Category.takes_class(self, class: Class?) -> Bool {
  oldest = @class else return true
  class is some(own) and oldest <= own <= oldest + 1
}

// Follows a race's name in a heading. It's all ASCII, so a byte is a column.
pub fn Category.suffix(self) -> Text {
  var words = List<Text>()
  if @sex is some(sex) { words.push("{sex}s") }
  if @class is some(class) { words.push("Class {class}") }
  if words.is_empty() { "" } else { " ({words.join(", ")})" }
}

expect Category { sex: :girl, class: 2 }.suffix() == " (girls, Class 2)"

expect Category { sex: :boy }.suffix() == " (boys)"
  and Category { class: 4 }.suffix() == " (Class 4)"

expect Category {}.suffix() == ""
