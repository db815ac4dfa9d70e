// No dialog covers part of a time, or parts a time from its label.
import random
import ./driver { Driver, down, escape, page_down }
import ./samples

test "a form doesn't leave the end of a total showing" {
  var coach = Driver.at_teams(samples.one_team(), (350, 24))
  expect not coach.press("{down}\r").contains("│.90")
}

test "the list of keys doesn't leave the end of a preview showing" {
  var coach = Driver.at_teams(samples.example_meet(), (80, 15))
  _ = coach.press("F\r{page_down}?")
  expect not coach.line_below().contains("est")
}

// Returns the screen's lines with blanks for the dialog's box. Every character here takes one
// column.
fn lines_around_dialog(screen: Str, title: Str) -> List<Text> {
  lines = screen.lines()
  top = lines.find_where(line => line.contains("╭ {title}")) else panic("it isn't open")
  start = lines[top].cut_text("╭ {title}").0.char_count()
  width = lines[top].char_list()[start..].find('╮') else panic("it has a corner")
  var around = lines.map(line => "{line}")
  for at in top..lines.size {
    cells = lines[at].char_list()
    blanked = cells[..start] + List.filled(width + 1, Char(' ')) + cells[start + width + 1..]
    around[at] = blanked.map(cell => "{cell}").join("")
    if cells[start] == '╰' { break }
  }

  around
}

test "a dialog in a window of any size leaves each time whole or covers all of it" (seed: u64) {
  var rng = random.new(seed), meet = samples.one_team()
  for name in ["Eve", "Fay"] { meet.remove_athlete(samples.id_of(meet, name)) }
  var coach = Driver.at_teams(meet, (72 + rng.below([60, 500][rng.below(2)]), 15 + rng.below(15)))
  _ = coach.press("\r{down}")
  (key, title) = [("?", "Keys"), ("n", "New race")][rng.below(2)]
  coach.session.send_keys(key)
  lines = lines_around_dialog(coach.frame().text(), title)

  // These are the total and the preview.
  for (at, whole) in [(10, "estimate  51.90"), (coach.frame().rows - 3, "51.90 est to 52.31 est")] {
    rest = lines[at].replace("Leg 2", "")
    expect rest.contains(whole)
      or not (rest.contains("est") or rest.bytes.any(byte => byte.is_digit()))
  }
}

test "a dialog shows all of a reserve's time and its label, or none of it" {
  (key, title, sizes) = each(
    ("?", "Keys", [(80, 24), (86, 24), (88, 24), (92, 24)][..]),
    ("n", "New race", [(72, 15), (76, 15)][..]),
  )

  var coach = Driver.at_teams(samples.example_meet(), each(sizes))
  at = coach.press("").lines().find_where(line => line.contains("Shanice"))
    else panic("she's a reserve")
  coach.session.send_keys(key)
  rest = lines_around_dialog(coach.frame().text(), title)[at]
  expect rest.contains("est 14.45")
    or not (rest.contains("est") or rest.bytes.any(byte => byte.is_digit()))
  expect coach.press(escape).contains("Shanice Gordon est 14.45")
}

const figure_chars = ascii_set("0123456789+-.")

// Returns the columns of each time in the line, along with those of a label that's before it.
fn times_in(line: Str) -> List<(Size, Size)> {
  var spans = List<(Size, Size)>(), column = 0, label_at: Size? = none
  for word in line.split(' ') {
    end = column + word.char_count()
    if word.contains(".") and word.trim_chars(figure_chars).is_empty() {
      spans.push((label_at else column, end))
    }

    if not word.is_empty() {
      label_at = if word is "est" | "estimate" | "timed" { column } else { none }
    }

    column = end + 1
  }

  spans
}

test "no dialog on any screen leaves part of a time, or a time without its label" (seed: u64) {
  var rng = random.new(seed)
  size = (72 + rng.below([30, 100, 400][rng.below(3)]), 15 + rng.below(15))
  (keys, title) = each(
    ("?", "Keys"),
    ("n", "New race"),
    ("N", "Copy race"),
    ("D", "Delete race"),
    ("{down}\r", "Brianna Campbell to"),
    ("1?", "Keys"),
    ("1a", "New athlete"),
    ("2?", "Keys"),
    ("2\r\r", "Alecia Grant to"),
  )

  var coach = Driver.at_teams(samples.example_meet(), size)
  coach.session.send_keys("F{keys}")
  covered = coach.frame().text()
  around = lines_around_dialog(covered, title)
  coach.session.send_keys(escape)
  var count = 0
  for at, line in coach.frame().text().lines() {
    for (start, end) in times_in(line) {
      shown = around[at].char_list()[start..end]
      expect shown == line.char_list()[start..end] or shown.all(cell => cell == ' ')
      count += 1
    }
  }

  expect count > 0
}
