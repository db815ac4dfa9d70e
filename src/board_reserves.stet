part of board

// Who a race's reserves are, and which of them can run. Nothing here changes the board.

pub fn Board.obstacle(self, race_at: Size, id: AthleteId) -> Obstacle? {
  claim (result is none) == can_run(self, race_at, id)

  if @races[race_at].has(id) { return :running }
  find_obstacle(id, @squad.athlete(id), @races[race_at], others: @races)
}

// Whether a leg in the race is, or would be, running up for this athlete.
pub fn Board.is_up(self, race_at: Size, id: AthleteId) -> Bool {
  claim result == would_run_up(self, race_at, id)

  category.is_up(@squad.athlete(id), @races[race_at].category)
}

// Returns everyone of the race's sex and classes who has no leg in it. Those who would run up come
// last, and each group is in the order of their names.
pub fn Board.reserves(self, race_at: Size) -> List<AthleteId> {
  claim every id: AthleteId { result.has(id) == is_listed(self, race_at, id) }

  listed = @squad.roll().filter(id => @is_reserve(race_at, id))
  listed.filter(id => not @is_up(race_at, id)) + listed.filter(id => @is_up(race_at, id))
}

fn Board.is_reserve(self, race_at: Size, id: AthleteId) -> Bool {
  claim result == is_listed(self, race_at, id)

  not @races[race_at].has(id) and @races[race_at].category.takes(@squad.athlete(id))
}

// Counts those who aren't among the race's reserves only because their sex or class is blank.
pub fn Board.left_out_for_blanks(self, race_at: Size) -> Size {
  @squad.athletes.count((_, runner) => @races[race_at].category.is_missed_by_blank(runner))
}

// Returns the reserves who could be given a leg without running up.
pub fn Board.available(self, race_at: Size) -> List<AthleteId> {
  claim every id: AthleteId { result.has(id) == can_be_picked(self, race_at, id) }
  claim result.all_distinct(id => id) and result.size == able_reserves(self, race_at)

  roll = @squad.roll()
  spec ids = @squad.athletes.keys()
  proof permutation_distinct(roll, ids, id => id)
  proof permutation_filter(roll, ids, id => can_be_picked(self, race_at, id))
  able = roll.filter(id => @obstacle(race_at, id) is none and not @is_up(race_at, id))
  prove able == roll.filter(id => can_be_picked(self, race_at, id))
  able
}

// Counts the reserves who could be given a leg, but only by running up.
pub fn Board.could_run_up(self, race_at: Size) -> Size {
  claim result == able_to_run_up(self, race_at)

  @squad.athletes.keys().count(id => @is_up(race_at, id) and @obstacle(race_at, id) is none)
}
