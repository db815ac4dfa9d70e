// What the coach knows about one athlete.
import unicode

// Every time is a whole number of hundredths, so what's shown is what's added.
pub type Seconds = Decimal(2)

// A time for 100 m. The range is far wider than any child's running, and catches a misplaced point.
pub type RunTime = Seconds where 5 <= it <= 60

// How long the baton takes to pass through the 30 m exchange zone.
pub type ZoneTime = Seconds where 1 <= it <= 20

pub type Name = Text where is_name(it), "a name can't be blank or have control characters"

fn is_name(text: Str) -> Bool {
  text.chars.any(char => not char.is_space() and not unicode.is_default_ignorable(char))
    and not text.chars.any(char => char.is_unsafe_to_print())
}

// Athletes' names are compared only by this. It ignores case, invisible characters and spaces at
// the ends, and counts any run of spaces as one.
pub fn name_key(name: Str) -> Text {
  // The roll is sorted for every frame, and most names have nothing to take out.
  if name.is_ascii() and not name.contains("  ") { return unicode.name_key(name) }

  // Invisible characters go first, since one could part two spaces, or a letter and its accent.
  visible = unicode.split_where(name, unicode.is_default_ignorable).join("")
  unicode.name_key(unicode.words(visible).join(" "))
}

// The hand in which an athlete likes to carry the baton.
pub type Hand = right | left | either

pub type Sex = girl | boy

// An age class. Class 1 is the oldest.
pub type Class = Int where 1 <= it <= 4

pub const usual_event_limit = 2

pub data Athlete {
  name: Name,
  straight: RunTime,       // from a flying start
  bend: RunTime? = none,   // from a flying start
  start: RunTime? = none,  // around the bend, from a standing start
  hand: Hand = :either,
  event_limit: Size = usual_event_limit,
  other_events: Size = 0,  // those that aren't on this board, such as the long jump
  sex: Sex? = none,
  class: Class? = none,
} where other_events <= event_limit, "the other events are over the event limit"
