// The forms in which the coach types, and how their text is read.
import unicode
import ./athlete { Athlete, Class, Hand, Name, RunTime, Seconds, Sex, ZoneTime, usual_event_limit }
import ./category { Category }
import ./squad { AthleteId, Pair, Squad }

pub table Field | title: Str     | hint: Str {
  name          | "Name"         | ""
  straight      | "Straight"     | "100 m, flying start, as in 12.85"
  bend          | "Bend"         | "100 m, flying start; blank to estimate"
  start         | "Start"        | "100 m bend, standing; blank to estimate"
  hand          | "Hand"         | "r or l; blank for either"
  event_limit   | "Event limit"  | "most events at this meet; blank for 2"
  other_events  | "Other events" | "those not on this board; blank for 0"
  sex           | "Sex"          | "g or b; may be blank"
  class         | "Class"        | "1 to 4, where 1 is the oldest; may be blank"
  zone_time     | "Time in zone" | "baton through the 30 m; blank if untimed"
}

// What a form changes when it's accepted.
pub type Subject =
  | new_athlete
  | athlete(AthleteId)
  | exchange(Pair)
  | new_race
  | race(Size)
  | race_copy(Size)

pub data Problem { field: Field, message: Text }

pub data Form {
  title: Text,
  subject: Subject,
  typed: Map<Field, Text>,
  // The fields in which the coach has done more than pass through.
  touched: Set<Field> = Set(),
  problem: Problem? = none,
}

pub fn for_new_athlete() -> Form {
  fields: List<Field> = [
    :name,
    :straight,
    :bend,
    :start,
    :hand,
    :event_limit,
    :other_events,
    :sex,
    :class,
  ]
  Form { title: "New athlete", subject: :new_athlete, typed: Map.of(fields, field => (field, "")) }
}

pub fn for_athlete(id: AthleteId, current: Athlete) -> Form {
  var typed = Map<Field, Text>()
  typed[:name] = current.name
  typed[:straight] = current.straight.text()
  typed[:bend] = current.bend?.text() else ""
  typed[:start] = current.start?.text() else ""
  typed[:hand] = current.hand.name
  typed[:event_limit] = "{current.event_limit}"
  typed[:other_events] = "{current.other_events}"
  typed[:sex] = sex_text(current.sex)
  typed[:class] = class_text(current.class)
  Form { title: "Edit {current.name}", subject: :athlete(id), typed }
}

fn sex_text(sex: Sex?) -> Text {
  match sex {
    some(:girl) => "g"
    some(:boy) => "b"
    none => ""
  }
}

fn class_text(class: Class?) -> Text {
  if class is some(number) { "{number}" } else { "" }
}

pub fn for_exchange(squad: Squad, pair: Pair) -> Form {
  Form {
    title: "{squad.athlete(pair.giver).name} to {squad.athlete(pair.receiver).name}",
    subject: :exchange(pair),
    typed: Map.of_pairs([(Field.zone_time, squad.zone_times.get(pair)?.text() else "")]),
  }
}

pub fn for_new_race() -> Form {
  Form { title: "New race", subject: :new_race, typed: race_fields("", Category {}) }
}

pub fn for_race(race_at: Size, name: Str, category: Category) -> Form {
  Form { title: "Edit race", subject: :race(race_at), typed: race_fields(name, category) }
}

pub fn for_race_copy(race_at: Size, name: Str, category: Category) -> Form {
  Form { title: "Copy race", subject: :race_copy(race_at), typed: race_fields(name, category) }
}

fn race_fields(name: Str, category: Category) -> Map<Field, Text> {
  var typed = Map<Field, Text>()
  typed[:name] = name
  typed[:sex] = sex_text(category.sex)
  typed[:class] = class_text(category.class)
  typed
}

// Readies a field for a key or a paste. Typing that comes first replaces any value but a name.
pub fn Form.touch(edit self, field: Field, is_typing: Bool) {
  is_first = @touched.add(field)
  if is_first and is_typing and field != :name { @typed[field] = "" }
}

fn Form.text(self, field: Field) -> Str { unicode.trim(@typed[field]) }

pub fn Form.name(self) -> Name {
  Name.of(@text(:name)) else fail Problem { field: :name, message: "Type a name, in plain text." }
}

pub fn Form.athlete(self) -> Athlete {
  name = @name()
  straight = @run_time(:straight)
    else fail Problem { field: :straight, message: "Every athlete needs a time for the straight." }
  bend = @run_time(:bend)
  start = @run_time(:start)
  hand = @hand()
  event_limit = @count(:event_limit) else usual_event_limit
  other_events = @count(:other_events) else 0
  if other_events > event_limit {
    fail Problem { field: :other_events, message: "That's over the event limit of {event_limit}." }
  }

  Athlete {
    name,
    straight,
    bend,
    start,
    hand,
    event_limit,
    other_events,
    sex: @sex(),
    class: @class(),
  }
}

pub fn Form.category(self) -> Category { Category { sex: @sex(), class: @class() } }

pub fn Form.zone_time(self) -> ZoneTime? {
  ZoneTime.of(try @seconds(:zone_time))
    else fail Problem { field: :zone_time, message: "A time in the zone is from 1 to 20 seconds." }
}

// Returns none if the field is blank, as the other readers do.
fn Form.seconds(self, field: Field) -> Seconds? {
  if @text(field).is_empty() { return none }
  Seconds.read(@text(field))
    else fail Problem { field, message: "Type seconds, with at most two decimal places." }
}

fn Form.run_time(self, field: Field) -> RunTime? {
  RunTime.of(try @seconds(field))
    else fail Problem { field, message: "A time for 100 m is from 5 to 60 seconds." }
}

fn Form.count(self, field: Field) -> Size? {
  if @text(field).is_empty() { return none }
  if @text(field).to_int() is some(number) and Size.of(number) is some(count) { return count }
  fail Problem { field, message: "Type a whole number, such as 2." }
}

fn Form.hand(self) -> Hand {
  match @text(:hand).lower_ascii()[..] {
    "r" | "right" => :right
    "l" | "left" => :left
    "" | "e" | "either" => :either
    else => fail Problem { field: :hand, message: "Type r for right, l for left or e for either." }
  }
}

fn Form.sex(self) -> Sex? {
  match @text(:sex) {
    "g" | "G" => :girl
    "b" | "B" => :boy
    "" => none
    else => fail Problem {
      field: :sex,
      message: "Type g for girl or b for boy, or leave it blank.",
    }
  }
}

fn Form.class(self) -> Class? {
  match @text(:class) {
    "1" => 1
    "2" => 2
    "3" => 3
    "4" => 4
    "" => none
    else => fail Problem { field: :class, message: "Type a class from 1 to 4, or leave it blank." }
  }
}
