// Team cards, as plain text to print and take to the track.
import extra/tui
import ./athlete { Seconds }
import ./board { Board }
import ./lineup { Lineup, Stage, Zone, stages }
import ./prediction { Part }
import ./race { team_name }
import ./sheet { Line }
import ./squad { Pair, Squad }

// A timed exchange that loses more than this still needs work.
const acceptable_loss: Seconds = 0.2

pub data Drill { pair: Pair, zone: Zone, part: Part }

// Returns the pairs that have never practiced, and then those that lose too much, the worst first.
pub fn drills(team: Squad, runners: Lineup) -> List<Drill> {
  var found = Zone.all.filter_map(zone => {
    pair = try runners.pair(zone)
    part = prediction.exchange_part(team, pair, zone)
    if part.basis == :estimate or part.time > acceptable_loss {
      Drill { pair, zone, part }
    } else {
      none
    }
  })

  found.sort_by(drill => (drill.part.basis == :timed, -drill.part.time.units))
  found
}

// There's a card for each team that has any runners.
pub fn all_cards(meet: Board) -> List<Text> {
  var cards = List<Text>()
  for race_at, entered in meet.races {
    reserves = meet.available(race_at).map(id => "{meet.squad.athlete(id).name}")
    for team, runners in entered.teams {
      if runners == Lineup {} { continue }
      cards.push(card(meet.squad, "{entered.name}: {team_name(team)}", runners, reserves))
    }
  }

  cards
}

fn card(team: Squad, title: Str, runners: Lineup, reserves: [Text]) -> Text {
  [
    "{title}\n{"=".repeat(tui.display_width(title))}\n{times(team, runners)}",
    "Pairs to drill\n{drill_list(team, runners)}",
    "Reserves\n{name_list(reserves)}",
  ].join("\n")
}

fn times(team: Squad, runners: Lineup) -> Text {
  shown = sheet.sheet_for(team, runners)
  width =
    shown.lines.map(line => tui.display_width(line.detail)).max() else panic("there are seven")
  rows = List.filled_by(stages.size, at => row(shown.lines[at], hand_note(stages[at]), width))
  "{rows.join("")}{row(shown.total, "", width)}"
}

fn row(line: Line, note: Str, width: Size) -> Text {
  columns = max(width, sheet.never_practiced.size)
  padding = " ".repeat(columns - tui.display_width(line.detail))
  figures = "{line.basis.pad_start(8)} {line.time.pad_start(6)}"
  "{"{line.title.pad_end(10)}  {line.detail}{padding}  {note.pad_end(10)}  {figures}".trim_end()}\n"
}

fn hand_note(stage: Stage) -> Text {
  if stage is :leg(leg) { "{leg.hand} hand" } else { "" }
}

fn drill_list(team: Squad, runners: Lineup) -> Text {
  needed = drills(team, runners)
  if needed.is_empty() {
    return if runners.open_legs() > 0 { "  None so far\n" } else { "  None\n" }
  }

  needed.map(drill => drill_line(team, drill)).join("")
}

fn drill_line(team: Squad, drill: Drill) -> Text {
  names = "{team.athlete(drill.pair.giver).name} to {team.athlete(drill.pair.receiver).name}"
  hands = "{drill.zone.incoming.hand} hand to {drill.zone.outgoing.hand}"
  why = match drill.part.basis {
    :estimate => "{sheet.never_practiced}"
    :timed => "loses {drill.part.time}"
  }

  "  [ ] {names} ({hands}): {why}\n"
}

// Wraps the names to fit a page.
fn name_list(names: [Text]) -> Text {
  if names.is_empty() { return "  None\n" }
  tui.wrap([tui.Run { text: names.join(", ") }], 70)
    .map(runs => "  {runs.map(run => run.text).join("").trim_end()}\n")
    .join("")
}
