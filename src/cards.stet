// Team cards, as plain text to print and take to the track.
import extra/tui
import ./athlete { Seconds }
import ./board { Board }
import ./category { Category }
import ./figures
import ./lineup { Lineup, Stage, Zone, stages }
import ./prediction { Part }
import ./race { team_name }
import ./sheet { Line, Sheet }
import ./squad { Pair, Squad }

// A timed exchange that loses more than this still needs work.
const acceptable_loss: Seconds = 0.2

const page_columns = 72

pub data Drill { pair: Pair, zone: Zone, part: Part }

// Returns the pairs that have never practiced, and then those that lose too much, the worst first.
pub fn drills(squad: Squad, lineup: Lineup) -> List<Drill> {
  claim every zone: Zone {
    result.any(drill => drill.zone == zone) == needs_drill(squad, lineup, zone)
  }

  claim every drill in result {
    lineup.pair(drill.zone) == drill.pair
      and figures.stage_figure(squad, lineup, 2 * Int(drill.zone) + 1) == drill.part.figure()
  }

  var found = Zone.all.filter_map(zone => {
    pair = try lineup.pair(zone)
    part = prediction.exchange_part(squad, pair, zone)
    if part.basis == :estimate or part.time > acceptable_loss {
      Drill { pair, zone, part }
    } else {
      none
    }
  })

  found.sort_by(drill => (drill.part.basis == :timed, -drill.part.time.units))
  found
}

spec fn needs_drill(squad: Squad, lineup: Lineup, zone: Zone) -> Bool {
  figures.stage_figure(squad, lineup, 2 * Int(zone) + 1) is some(figure)
    and (figure.is_estimate or figure.hundredths > 20)
}

// There's a card for each team that has any runners.
pub fn all_cards(meet: Board) -> List<Text> {
  claim every race in meet.races {
    every lineup in race.teams {
      lineup == Lineup {}
        or any printed in result { printed.contains(times(meet.squad, lineup, race.category)) }
    }
  }

  var cards = List<Text>()
  for race_at, race in meet.races {
    reserves = meet.reserves(race_at)
      .filter(id => meet.obstacle(race_at, id) is none)
      .map(id => marked(meet.squad.athlete(id).name, meet.is_up(race_at, id)))
    for team, lineup in race.teams {
      if lineup == Lineup {} { continue }
      title = "{race.name}: {team_name(team)}{race.category.suffix()}"
      cards.push(card(meet.squad, title, lineup, race.category, reserves))
    }
  }

  cards
}

fn marked(name: Str, is_up: Bool) -> Text {
  if is_up { "{name} (up)" } else { name }
}

fn card(squad: Squad, title: Str, lineup: Lineup, wanted: Category, reserves: [Text]) -> Text {
  claim result.contains(times(squad, lineup, wanted))

  [
    "{title}\n{"=".repeat(tui.display_width(title))}\n{times(squad, lineup, wanted)}",
    "Pairs to drill\n{drill_list(squad, lineup)}",
    "Reserves\n{name_list(reserves)}",
  ].join("\n")
}

fn times(squad: Squad, lineup: Lineup, wanted: Category) -> Text {
  claim result == rows(sheet.sheet_for(squad, lineup, wanted)).join("")

  rows(sheet.sheet_for(squad, lineup, wanted)).join("")
}

fn rows(shown: Sheet) -> List<Text> {
  claim result.size == 8 and is_row_of(result[7], shown.total)
  claim every at in 0..7 { is_row_of(result[at], shown.lines[at]) }

  width = shown.lines.map(line => tui.display_width(marked(line.detail, line.is_up))).max()
    else panic("there are seven")
  List.filled_by(stages.size, at => row(shown.lines[at], hand_note(stages[at]), width))
    + [row(shown.total, "", width)]
}

// A row that has a time ends with its label and then all of that time.
spec fn is_row_of(printed: Str, line: Line) -> Bool {
  line.time.size == 0
    or printed.ends_with(
      " " + line.basis.pad_start(8, ' ') + " " + line.time.pad_start(6, ' ') + "\n"
    )
}

fn row(line: Line, note: Str, width: Size) -> Text {
  claim is_row_of(result, line)

  columns = max(width, sheet.never_practiced.size)
  detail = marked(line.detail, line.is_up)
  padding = " ".repeat(columns - tui.display_width(detail))
  words = "{line.title.pad_end(10)}  {detail}{padding}  {note.pad_end(10)}"
  if line.time.is_empty() { return "{words.trim_end()}\n" }
  "{words}  {line.basis.pad_start(8)} {line.time.pad_start(6)}\n"
}

fn hand_note(stage: Stage) -> Text {
  if stage is :leg(leg) { "{leg.hand} hand" } else { "" }
}

fn drill_list(squad: Squad, lineup: Lineup) -> Text {
  needed = drills(squad, lineup)
  if needed.is_empty() {
    return if lineup.open_legs() > 0 { "  None so far\n" } else { "  None\n" }
  }

  needed.map(drill => drill_line(squad, drill)).join("")
}

fn drill_line(squad: Squad, drill: Drill) -> Text {
  names = "{squad.athlete(drill.pair.giver).name} to {squad.athlete(drill.pair.receiver).name}"
  hands = "{drill.zone.incoming.hand} hand to {drill.zone.outgoing.hand}"
  why = match drill.part.basis {
    :estimate => "{sheet.never_practiced}"
    :timed => "loses {drill.part.time}"
  }

  "  [ ] {names} ({hands}): {why}\n"
}

// Breaks the lines only between names. A name that's too long for a line gets one to itself.
fn name_list(names: [Text]) -> Text {
  // No name has a line break of its own, so each is whole on one line.
  claim every name in names { result.contains(name) }

  if names.is_empty() { return "  None\n" }
  var text = " ", columns = 1
  for at, name in names {
    invariant every done in names[..at] { text.contains(done) }

    entry = " {name}{if at + 1 < names.size { "," } else { "" }}"
    width = tui.display_width(entry)
    if at > 0 and columns + width > page_columns {
      text += "\n "
      columns = 1
    }

    text += entry
    columns += width
  }

  text + "\n"
}
