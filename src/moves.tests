import ./athlete { Athlete }
import ./driver { Driver, down, escape, left, page_down, page_up, race_form, right, shift_tab, up }
import ./samples { names }

test "a reserve takes a leg, after a preview, and its runner becomes a reserve" {
  var coach = Driver.at_teams(samples.one_team())
  screen = coach.press(right)
  expect screen.contains("Eve 14.00") and screen.contains("Fay est 15.15")
  expect screen.contains("Leg 1 Eve: Team A 51.90 est to 53.16 est")
  screen_after = coach.press("\r")
  expect screen_after.contains("Predicted estimate 53.16") and screen_after.contains("Ann 13.10")
  expect names(coach.state.board, 0, 0) == "Eve Bev Cas Dee"
}

test "Enter on an open leg goes to the reserves, and back" {
  var coach = Driver.at_teams(samples.empty_teams())
  _ = coach.press("\r\r{down}{down}\r{down}\r")
  expect names(coach.state.board, 0, 0) == "Ann Cas - -"
}

test "two runners change legs, which makes a timed exchange an estimate" {
  var coach = Driver.at_teams(samples.one_team())

  // 13.70 + 0.50 + 12.00 + 0.60 + 13.11 + 0.50 + 11.90
  expect coach.press("\r{down}").contains("Leg 2 Ann: Team A 51.90 est to 52.31 est")
  expect not coach.press("\r").contains("in the zone")
  expect names(coach.state.board, 0, 0) == "Bev Ann Cas Dee"
}

test "a runner moves to another team, and from there to the reserves" {
  var coach = Driver.at_teams(samples.one_team())
  _ = coach.press("t{up}\r{down}{down}\r")
  expect names(coach.state.board, 0, 0) == "Ann Bev Cas -"
  expect names(coach.state.board, 0, 1) == "- Dee - -"
  _ = coach.press("r")
  expect names(coach.state.board, 0, 1) == "- - - -"
}

test "a runner who was picked up stays put if the coach turns to something else" {
  var coach = Driver.at_teams(samples.one_team())
  _ = coach.press("\r{down}")
  _ = coach.press(each(escape, "]", "t", "13", "{right}{left}", "\t\t", shift_tab))
  expect coach.state.held is none and names(coach.state.board, 0, 0) == "Ann Bev Cas Dee"
}

test "a reserve who can't run is refused, with the reason" {
  var coach = Driver.at_teams(samples.one_team())
  expect coach.press("{right}\rn" + race_form(name: "Open") + "{right}{down.repeat(4)}")
    .contains("Eve at limit")
  expect coach.press("\r").contains("Eve has no events left.")
  expect coach.press("{down}s").contains("Fay sits out")
  expect coach.press("\r").contains("Fay is sitting this race out.")
  expect names(coach.state.board, 1, 0) == "- - - -"
  _ = coach.press("s\r")
  expect names(coach.state.board, 1, 0) == "Fay - - -"
}

test "an exchange is timed from the board" {
  var coach = Driver.at_teams(samples.one_team())
  expect coach.press("{down.repeat(3)}\r").contains("Bev to Cas")
  screen = coach.press("4\r")
  expect screen.contains("baton 4.00 in the zone timed +0.19")
  expect screen.contains("Predicted estimate 51.49")
}

test "a leg says which hand it needs" {
  var coach = Driver.at_teams(samples.one_team())
  expect coach.press("").contains("Ann carries the baton in the right hand.")
  expect coach.press("{down}{down}")
    .contains("Bev carries the baton in the left hand, but prefers the right.")
}

test "the times before and after a move each have their own label" {
  var meet = samples.example_meet()
  meet.set_zone_time(samples.pair_of(meet, "Alecia Grant", "Deandra Williams"), 3.9)
  var coach = Driver.at_teams(meet)

  // Jodi-Ann Clarke takes leg 1, and then Brianna Campbell is the first reserve.
  for keys in [right, "\r"] { expect coach.times_after(keys) == ["A 52.50 est", "A 52.10"] }
  for keys in [right, "\r"] { expect coach.times_after(keys) == ["A 52.10", "A 52.50 est"] }
}

test "a swap between two teams has all four times, before it's made and after" {
  (keys, times) = each(
    ("{down}{down}", "A 52.82 est, A 53.76 est, B 53.77 est, B 52.54 est"),
    ("", "A 52.82 est, A 52.42 est, B 53.77 est, B 53.88 est"),
  )

  var coach = Driver.at_teams(samples.example_meet(), each((80, 24), (72, 15)))
  expect coach.times_after("F{keys}\r{page_down}").join(", ") == times
  expect coach.times_after("\r").join(", ") == times
}

test "a reserve's long name gives way to the times" {
  var meet = samples.example_meet()
  id = samples.id_of(meet, "Kemesha Brown")
  name = "Kemesha Shelly-Ann Brown-Thompson"
  meet.update_athlete(id, Athlete { ..meet.squad.athlete(id), name })
  var coach = Driver.at_teams(meet, (72, 15))
  expect coach.times_after("{right}{down}") == ["A 52.82 est", "A 53.18 est"]
  expect coach.line_below().contains("Kemesha Shelly-Ann")
}

test "a move to an open leg tells of the team that it breaks up, before it's made and after" {
  var coach = Driver.at_teams(samples.example_meet(), (72, 15))
  _ = coach.press("\r{page_down}")
  expect coach.line_below() == "Leg 1 Brianna Campbell: Team A 52.82 est to open"
  _ = coach.press("\r")
  expect coach.line_below() == "Team A 52.82 est to open"
}

test "r tells of the team that it breaks up, and so does a move that completes another" {
  var coach = Driver.at_teams(samples.example_meet(), (72, 15))
  _ = coach.press("F{page_down}r")
  expect coach.line_below() == "Team B 53.77 est to open"

  times = "Team A 52.82 est to open, Team B 53.88 est"
  _ = coach.press("{page_up}\r{page_down}")
  expect coach.line_below() == "Leg 1 Brianna Campbell: {times}"
  _ = coach.press("\r")
  expect coach.line_below() == times
}

test "putting a runner back on her own leg is no change, and r takes off the one who is held" {
  var coach = Driver.at_teams(samples.example_meet())
  _ = coach.press("\r")
  expect coach.line_below() == "Move to another leg, and press Enter. Esc cancels."
  expect coach.press("\ru").contains("There's nothing to undo.")
  _ = coach.press("\r{down}r")
  expect names(coach.state.board, 0, 0) == "- Alecia Grant Deandra Williams Chantelle Reid"
  expect coach.reserve_rows()[0] == "Brianna Campbell 12.48"
  expect coach.line_below() == "Team A 52.82 est to open"
}

test "r does nothing on a baton, and Enter there needs a runner on each side" {
  var coach = Driver.at_teams(samples.example_meet())
  before = coach.press(down)
  expect coach.press("r") == before and coach.state.board == samples.example_meet()
  _ = coach.press("{page_down}\r")
  expect coach.state.dialog is none
  expect coach.line_below() == "Put a runner on each side of this exchange first."
}
