// One race, and the teams that the school enters in it.
import ./athlete { Name }
import ./category { Category }
import ./lineup { Leg, Lineup }
import ./squad { AthleteId }

// One leg of one of a race's teams. A `team` is always a position among them, counted from 0.
pub data Spot { team: Size, leg: Leg }

pub type Race {
  pub name: Name,
  pub category: Category,
  pub readonly teams: List<Lineup> = [Lineup {}],
  // Those who aren't available for this race, and so are never suggested for it.
  pub readonly sitting_out: Set<AthleteId> = Set(),
}
  claim @teams.size > 0

  // **Once per race.** Nobody has two legs, whether in one team or in two.
  claim has_no_repeats(@teams)

  // **Sitting out.** Nobody who sits the race out has a leg in it.
  claim every lineup in @teams {
    every runner in lineup.runners { not (runner is some(id) and @sitting_out.has(id)) }
  }

spec fn has_no_repeats(teams: [Lineup]) -> Bool {
  every team in 0..teams.size {
    every leg in 0..4 {
      every other_team in 0..teams.size {
        every other_leg in 0..4 {
          teams[team].runners[leg] is none
            or teams[team].runners[leg] != teams[other_team].runners[other_leg]
            or (team == other_team and leg == other_leg)
        }
      }
    }
  }
}

pub fn Race.new(take name: Name, category: Category) -> Race { Race { name, category } }

// Teams are A to Z, and numbered after that.
pub fn team_name(team: Size) -> Text {
  if team < 26 { "Team {Char(u8(team) + 'A')}" } else { "Team {team + 1}" }
}

pub fn Race.runner(self, spot: Spot) -> AthleteId? { @teams[spot.team].runner(spot.leg) }

pub fn Race.has(self, id: AthleteId) -> Bool {
  claim result == any team in 0..@teams.size {
    any leg in 0..4 { @teams[team].runners[leg] == some(id) }
  }

  @teams.any(lineup => lineup.runners.has(some(id)))
}

// Whoever had the leg leaves the race.
pub fn Race.put(edit self, spot: Spot, runner: AthleteId?) {
  require spot.team < @teams.size
  proved require not (runner is some(id) and (@has(id) or @sitting_out.has(id)))

  @teams[spot.team].runners[Int(spot.leg)] = runner
}

pub fn Race.swap(edit self, one: Spot, other: Spot) {
  require one.team < @teams.size and other.team < @teams.size

  (first, second) = (@runner(one), @runner(other))
  @teams[one.team].runners[Int(one.leg)] = second
  @teams[other.team].runners[Int(other.leg)] = first
}

pub fn Race.set_sitting_out(edit self, id: AthleteId, is_out: Bool) {
  proved require not @has(id)

  if is_out { _ = @sitting_out.add(id) } else { _ = @sitting_out.swap_remove(id) }
}

pub fn Race.withdraw(edit self, id: AthleteId) {
  claim every other: AthleteId { @has(other) == (other != id and (old self).has(other)) }
  claim every other: AthleteId {
    @sitting_out.has(other) == (other != id and (old @sitting_out).has(other))
  }

  @teams = @teams.map(lineup => lineup.without(id))
  _ = @sitting_out.swap_remove(id)
}

pub fn Race.add_team(edit self) { @teams.push(Lineup {}) }

pub fn Race.remove_team(edit self, team: Size) {
  require team < @teams.size and @teams.size > 1

  @teams.remove(team)
}
