import random
import ./driver { Driver, down, right }
import ./samples

test "a reserve's time is whole and has its label, whatever the name and the window" (seed: u64) {
  var rng = random.new(seed)
  meet = samples.varied_meet(edit rng, 1, 1 + rng.below(14))
  leg = rng.below(4)
  var coach = Driver.at_teams(meet, (72 + rng.below(60), 15 + rng.below(6)))
  lines = coach.press("{down.repeat(2 * leg)}{right}").lines()
  for row, id in meet.squad.roll().first_items(lines.size - 6) {
    runner = meet.squad.athlete(id)
    is_estimate = [runner.start is none, false, runner.bend is none, false][leg]
    time = prediction.run_part(runner, Leg.all[leg].run).time

    // A scrollbar may come right after the time.
    line = lines[2 + row].replace("┃", " ").replace("│", " ")
    words = line.words().list()
    expect words.has(time.text()) and words.has("est") == is_estimate
  }
}
