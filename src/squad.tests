// These try the rule for names at each place where two are compared.
import json
import random
import unicode
import ./board_file

// Unicode's spaces, apart from the control characters that no name can have.
const spaces = " \u{a0}\u{1680}\u{2000}\u{2001}\u{2002}\u{2003}\u{2004}\u{2005}\u{2006}\u{2007}"
  + "\u{2008}\u{2009}\u{200a}\u{202f}\u{205f}\u{3000}"

const invisibles = "\u{ad}\u{34f}\u{180e}\u{200b}\u{200c}\u{200d}\u{2060}\u{2063}\u{3164}\u{fe0f}"
  + "\u{feff}\u{e0041}"

fn run_of(edit rng: random.Rng, choices: Str, count: Int) -> Text {
  chars = choices.char_list()
  List.filled_by(count, _ => "{chars[rng.below(chars.size)]}").join("")
}

// Writes the name again, with changes of every kind that shouldn't count.
fn respelled(edit rng: random.Rng, name: Str) -> Text {
  blanks = spaces + invisibles
  var text = run_of(edit rng, blanks, rng.below(3))
  for char in (if rng.below(2) == 0 { unicode.nfd(name) } else { "{name}" }).char_list() {
    if char == ' ' {
      text += run_of(edit rng, blanks, rng.below(3)) + run_of(edit rng, spaces, 1)
    } else {
      text.push_char(if rng.below(2) == 0 { unicode.upper_char(char) } else { char })
    }

    text += run_of(edit rng, invisibles, rng.below(4) / 3)
  }

  text + run_of(edit rng, blanks, rng.below(3))
}

fn file_of(names: [Str], runner: Str) -> Text {
  athletes = names.map(name => "\{\"name\": {json.encode(name)}, \"straight\": 12}").join(", ")
  race = "\{\"name\": \"Open\", \"teams\": [[{json.encode(runner)}, null, null, null]]}"
  "\{\"athletes\": [{athletes}], \"races\": [{race}]}"
}

fn check_names(one: Text, other: Text, are_same: Bool) {
  var squad = Squad.new()
  _ = squad.add(Athlete { name: one, straight: 12 })
  bev = squad.add(Athlete { name: "Bev", straight: 12 })
  twin = Athlete { name: other, straight: 13 }
  if are_same {
    expect squad.add(twin) fails NameTaken { .. }
    expect squad.update(bev, twin) fails NameTaken { .. }
    expect board_file.decode(file_of([one, other], one)) fails board_file.Invalid {
      reason: "two athletes are named {other}",
    }

    expect board_file.decode(file_of([one], other)) == board_file.decode(file_of([one], one))
  } else {
    squad.update(bev, twin)
    squad.remove(bev)
    _ = squad.add(twin)
    expect board_file.decode(file_of([one, other], one)).squad.athletes.size == 2
    expect board_file.decode(file_of([one], other)) fails board_file.Invalid { .. }
  }
}

test "a name is the same whatever its case, its spaces and its invisible characters" (seed: u64) {
  var rng = random.new(seed)
  name = ["Alecia Grant", "Zoë Jodi-Ann Lee", "陸 上", "Jo"][rng.below(4)]
  check_names(respelled(edit rng, name), respelled(edit rng, name), are_same: true)
}

test "any other character, or a space inside a word, makes another name" (extra: Char, place: u8) {
  if extra.is_unsafe_to_print() or unicode.is_default_ignorable(extra) { return }
  name = "Alecia Grant"
  at = place % (name.size + 1)
  is_beside_space = at is 0 | 6 | 7 | 12
  check_names(name, "{name[..at]}{extra}{name[at..]}", extra.is_space() and is_beside_space)
}

test "the roll is in order of names, however they're spaced" (seed: u64) {
  var rng = random.new(seed), squad = Squad.new()
  ids = ["Jo Reid", "Jo Lee", "Ann Lee"].map(name => squad.add(Athlete {
    name: respelled(edit rng, name),
    straight: 12,
  }))

  expect squad.roll() == ids.reversed()
}

// Every athlete's and race's name is a Name, whether it comes from a form or from the file.
test "no space or invisible character makes a name, alone or with others" {
  var blanks = ""
  for code in u32(0)..=0x10ffff {
    char = Char.of(code) else continue
    if char.is_unsafe_to_print() { continue }
    is_blank = char.is_space() or unicode.is_default_ignorable(char)
    expect (athlete.Name.of("{char}") is none) == is_blank
    if is_blank { blanks.push_char(char) }
  }

  expect athlete.Name.of(blanks) is none
}

test "a name is blank just when nothing is left of it to compare" (seed: u64) {
  var rng = random.new(seed)
  name = respelled(edit rng, ["", " ", "  ", "A", "陸 上", "Zoë Lee"][rng.below(6)])
  expect (athlete.Name.of(name) is none) == athlete.name_key(name).is_empty()
}
