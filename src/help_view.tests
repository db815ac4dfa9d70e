import ./driver { Driver, escape }

test "? lists the keys" {
  var coach = Driver.new()
  expect coach.press("?").contains("add, edit or delete a race")
  expect coach.press("").contains("N copy this race, with its teams")
  expect not coach.press(escape).contains("add, edit or delete a race")
}
