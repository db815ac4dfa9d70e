import ./driver { Driver, clear_field, down, left, save_form }

fn three_athletes() -> Driver {
  var coach = Driver.new()
  _ = coach.press("aCas\r14{save_form}aBev\r13{save_form}aAnn\r12{save_form}2")
  coach
}

test "an exchange is timed in one direction only" {
  var coach = three_athletes()
  expect coach.press("\r\r").contains("Ann to Bev")
  screen = coach.press("3.95\r")
  expect screen.contains("Bev 3.95 +0.25") and screen.contains("Cas never practiced")
  expect coach.press("{left}{down}").contains("Ann never practiced")
}

test "a new time replaces the old, and a blank erases it" {
  var coach = three_athletes()
  expect coach.press("\r\r3.95\r\r{clear_field}3.6\r").contains("Bev 3.60 -0.10")
  expect coach.press("\r{clear_field}\r").contains("Bev never practiced")
}

test "a time that can't be a baton's is refused" {
  var coach = three_athletes()
  expect coach.press("\r\r{each("0.99", "20.01", "-3")}\r").contains("from 1 to 20 seconds")
  expect coach.state.board.squad.zone_times.is_empty()
}

test "one athlete has nobody to pass to" {
  var coach = Driver.new()
  expect coach.press("aAnn\r12{save_form}2").contains("An exchange takes two")
}
