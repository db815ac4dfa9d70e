// The line below the board. It's put into words only when the window's width is known, so that a
// time is never cut off or parted from its label.
import extra/tui
import ./fill { Shortage }
import ./moves { Change }
import ./prediction { Total }
import ./race { team_name }

pub type Notice =
  | message(Text)
  | warning(Text)
  | preview(placing: Text, changes: List<Change>)
  | moved(List<Change>)
  | filled(changes: List<Change>, shortage: Shortage?)
  | unfilled(Shortage)

// A notice that has times fits in the columns. Any other is left for the view to cut.
pub fn Notice.text(self, columns: Size) -> Text {
  // **Whole times.** Neither a long name nor a shortage cuts into the teams' times.
  claim match self {
    :message(_) | :warning(_) | :unfilled(_) => true
    :preview(_, changes) => result.ends_with(listing(changes, columns))
    :moved(changes) => result == listing(changes, columns)
    :filled(changes, none) => result == "Filled: " + listing(changes, columns - "Filled: ".size)
    :filled(changes, some(shortage)) => {
      reason = shortage_text(shortage, is_brief: true)
      room = columns - "Filled: ".size - ". ".size - reason.size
      teams = listing(changes, room)
      result == if teams.size <= room { "Filled: " + teams + ". " + reason } else { reason }
    }
  }

  match self {
    :message(text) | :warning(text) => text
    :preview(placing, changes) => preview_text(placing, listing(changes, columns), columns)
    :moved(changes) => listing(changes, columns)
    :filled(changes, shortage) => fill_text(changes, shortage, columns)
    :unfilled(shortage) => shortage_text(shortage, is_brief: false)
  }
}

pub fn Notice.is_warning(self) -> Bool { self is :warning(_) | :filled(_, some(_)) | :unfilled(_) }

// The placing has whatever room the times leave.
fn preview_text(placing: Str, times: Str, columns: Size) -> Text {
  if times.is_empty() { return placing }
  ending = ": {times}"
  if ending.size >= columns { return times }
  tui.truncate(placing, columns - ending.size) + ending
}

// The teams have whatever room the shortage leaves, which may be too little even to count them.
fn fill_text(changes: [Change], shortage: Shortage?, columns: Size) -> Text {
  heading = "Filled: "
  short = shortage else return "{heading}{listing(changes, columns - heading.size)}"
  reason = shortage_text(short, is_brief: true)
  ending = ". {reason}"
  line = "{heading}{listing(changes, columns - heading.size - ending.size)}{ending}"
  if line.size > columns { reason } else { line }
}

// With a count of those who could run up, it takes the brief wording to leave room in a narrow
// window to say how many teams were filled.
fn shortage_text(shortage: Shortage, is_brief: Bool) -> Text {
  name = team_name(shortage.team)
  open = shortage.needed.with_noun("open leg", "open legs")
  able = shortage.available.with_noun("reserve", "reserves")
  if shortage.could_run_up == 0 { return "{name} has {open}, and {able} can run." }
  opening = if is_brief {
    "{name}: {open}, {shortage.available}"
  } else {
    "{name} has {open}, {able}"
  }

  "{opening} can run, {shortage.could_run_up} more could run up."
}

// Lists as many teams as fit. It's all ASCII, so a byte is a column.
fn listing(changes: [Change], columns: Int) -> Text {
  claim any count in 0..=changes.size {
    result == first_teams(changes, count)
      and (count == 0 or result.size <= columns)
      and (count == changes.size or first_teams(changes, count + 1).size > columns)
  }

  var shown = 0
  while shown < changes.size and first_teams(changes, shown + 1).size <= columns { shown += 1 }
  first_teams(changes, shown)
}

fn first_teams(changes: [Change], shown: Size) -> Text {
  spec times = changes[..shown].map(change => phrase(change)).join(", ")
  claim if shown == changes.size { result == times }
  claim if 0 < shown < changes.size { result.starts_with(times + ", and ") }

  phrases = changes[..shown].map(phrase).join(", ")
  if shown == changes.size { return phrases }
  if shown == 0 { return changes.size.with_noun("team", "teams") }
  "{phrases}, and {changes.size - shown} more"
}

fn phrase(change: Change) -> Text {
  claim result
    == team_name(change.team) + " " + match change.before {
      some(before) => labeled(before) + " to " + labeled(change.after)
      none => labeled(change.after)
    }

  from = if change.before is some(before) { "{before} to " } else { "" }
  to = change.after?.text() else "open"
  "{team_name(change.team)} {from}{to}"
}

spec fn labeled(predicted: Total?) -> [u8] {
  total = predicted else return "open"
  fixed_point_text(total.time.units, 2) + if total.is_estimate { " est" } else { "" }
}
