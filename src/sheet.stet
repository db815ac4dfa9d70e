// A team's prediction in words and figures. The screen and the cards both show these lines.
import ./athlete { Seconds }
import ./category { Category, is_running_up }
import ./figures { Figure }
import ./lineup { Leg, Lineup, Stage, Zone, stages }
import ./prediction { Part, Prediction, Total }
import ./squad { Squad }

pub const never_practiced = "never practiced"

// `basis` and `time` are blank where a runner is missing. `is_up` marks a leg whose runner is
// running up.
pub data Line {
  title: Text,
  detail: Text,
  basis: Text,
  time: Text,
  is_estimate: Bool,
  is_up: Bool = false,
}

// There's a line for each of the `stages`.
pub data Sheet { lines: List<Line>, total: Line }

pub fn sheet_for(squad: Squad, lineup: Lineup, wanted: Category) -> Sheet {
  claim is_sheet_of(result, squad, lineup)

  // **The mark** is on just the legs of those who are running up.
  claim not result.total.is_up and every at in 0..7 {
    result.lines[at].is_up
      == (at % 2 == 0
        and lineup.runners[at / 2] is some(id)
        and squad.athletes.get(id) is some(runner)
        and is_running_up(runner, wanted))
  }

  predicted = prediction.predict(squad, lineup)
  Sheet {
    lines: List.filled_by(
      stages.size,
      at => stage_line(squad, lineup, wanted, stages[at], predicted.parts[at]),
    ),
    total: total_line(predicted, lineup),
  }
}

// **What's printed.** Each line has its own figure and label, and the last has their sum.
pub spec fn is_sheet_of(shown: Sheet, squad: Squad, lineup: Lineup) -> Bool {
  shown.lines.size == 7
    and (every at in 0..7 { is_stage_line(shown.lines[at], squad, lineup, at) })
    and has_figure(shown.total, figures.team_figure(squad, lineup), plus: "", if_timed: "")
}

spec fn is_stage_line(line: Line, squad: Squad, lineup: Lineup, at: Int) -> Bool {
  figure = figures.stage_figure(squad, lineup, at)
  if at % 2 == 0 {
    has_figure(line, figure, plus: "", if_timed: "timed")
      and if lineup.runners.get(at / 2) is some(some(id)) {
        squad.athletes.get(id) is some(runner) and line.detail == runner.name
      }
  } else {
    has_figure(line, figure, plus: "+", if_timed: "timed")
      and (line.detail == "never practiced") == (figure?.is_estimate == true)
  }
}

spec fn has_figure(line: Line, figure: Figure?, plus: Str, if_timed: Str) -> Bool {
  Figure { hundredths, is_estimate } =
    figure else return line.time == "" and line.basis == "" and not line.is_estimate
  line.time == (if hundredths < 0 { "" } else { plus }) + fixed_point_text(hundredths, 2)
    and line.basis == (if is_estimate { "estimate" } else { if_timed })
    and line.is_estimate == is_estimate
}

fn stage_line(squad: Squad, lineup: Lineup, wanted: Category, stage: Stage, part: Part?) -> Line {
  (title, detail, time) = match stage {
    :leg(leg) => ("{leg.number} {leg.run}", runner_name(squad, lineup, leg), part?.time.text())
    :exchange(zone) =>
      ("  baton", practice(squad, lineup, zone), part.map(known => signed(known.time)))
  }

  Line {
    title,
    detail,
    basis: part?.basis.name else "",
    time: time else "",
    is_estimate: part?.basis == :estimate,
    is_up: stage is :leg(leg)
      and lineup.runner(leg) is some(id)
      and category.is_up(squad.athlete(id), wanted),
  }
}

fn runner_name(squad: Squad, lineup: Lineup, leg: Leg) -> Text {
  squad.athlete(lineup.runner(leg) else return "(open)").name
}

fn practice(squad: Squad, lineup: Lineup, zone: Zone) -> Text {
  pair = lineup.pair(zone) else return ""
  time = squad.zone_times.get(pair) else return never_practiced
  "{time} in the zone"
}

fn total_line(predicted: Prediction, lineup: Lineup) -> Line {
  title = "Predicted"
  Total { time, is_estimate } = predicted.total else {
    detail = "{lineup.open_legs().with_noun("leg", "legs")} open"
    return Line { title, detail, basis: "", time: "", is_estimate: false }
  }

  basis = if is_estimate { "estimate" } else { "" }
  Line { title, detail: "", basis, time: time.text(), is_estimate }
}

pub fn signed(time: Seconds) -> Text {
  if time < 0 { time.text() } else { "+{time}" }
}

expect signed(0) == "+0.00" and signed(0.4) == "+0.40" and signed(-0.09) == "-0.09"
