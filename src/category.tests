test "a race takes its class and the next younger, and its blank takes anyone" {
  (class, taken): (Class?, Str) =
    each((some(1), "12"), (2, "23"), (3, "34"), (4, "4"), (none, "1234-"))
  (own, letter): (Class?, Str) = each((some(1), "1"), (2, "2"), (3, "3"), (4, "4"), (none, "-"))
  runner = Athlete { name: "Ann", straight: 12, class: own }
  expect Category { class }.takes(runner) == taken.contains(letter)
}
