// The school's athletes, and the exchanges that have been timed between them.
import ./athlete { Athlete, ZoneTime, name_key }

pub type AthleteId = distinct Int

// The order matters, since giving the baton and taking it are different skills.
pub data Pair { giver: AthleteId, receiver: AthleteId }

pub type Squad {
  pub readonly athletes: Map<AthleteId, Athlete> = Map(),
  pub readonly zone_times: Map<Pair, ZoneTime> = Map(),
  next_id: Int = 0,
}
  claim every id, _ in @athletes { Int(id) < @next_id }

  // An exchange is between two of the squad. Any other couldn't be saved and read back.
  claim every pair, _ in @zone_times {
    @athletes.has(pair.giver) and @athletes.has(pair.receiver) and pair.giver != pair.receiver
  }

  // The file refers to athletes by name, so no two may share one.
  claim every id, one in @athletes {
    every other_id, other in @athletes {
      if name_key(one.name) returns key and name_key(other.name) returns other_key {
        id == other_id or key != other_key
      }
    }
  }

pub data NameTaken { name: Text }

pub fn Squad.new() -> Squad { Squad {} }

pub fn Squad.athlete(self, id: AthleteId) -> read Athlete {
  @athletes.get(id) else panic("an id is dropped along with its athlete")
}

// Finds an athlete by name, whatever its case, its spacing and its invisible characters.
pub fn Squad.find(self, name: Str) -> AthleteId? {
  key = name_key(name)
  for id, each in @athletes {
    if name_key(each.name) == key { return id }
  }

  none
}

// Returns everyone in the order of their names.
pub fn Squad.roll(self) -> List<AthleteId> {
  claim is_permutation(result, @athletes.keys())

  var keyed = @athletes.map((id, each) => (name_key(each.name), id))
  spec unsorted = keyed
  prove unsorted.map(entry => entry.1) == @athletes.keys()
  keyed.sort_by(entry => entry.0[..])
  keyed.map(entry => entry.1)
}

pub fn Squad.add(edit self, take newcomer: Athlete) -> AthleteId {
  if @find(newcomer.name) is not none { fail NameTaken { name: newcomer.name } }
  id = AthleteId(@next_id)
  @next_id += 1
  @athletes[id] = newcomer
  id
}

pub fn Squad.update(edit self, id: AthleteId, take changed: Athlete) {
  require @athletes.has(id)

  if @find(changed.name) is some(holder) and holder != id { fail NameTaken { name: changed.name } }
  @athletes[id] = changed
}

pub fn Squad.remove(edit self, id: AthleteId) {
  @athletes.retain((each, _) => each != id)
  @zone_times.retain((pair, _) => pair.giver != id and pair.receiver != id)
}

// Replaces the pair's time. With none, the pair goes back to being untimed.
pub fn Squad.set_zone_time(edit self, pair: Pair, time: ZoneTime?) {
  require @athletes.has(pair.giver) and @athletes.has(pair.receiver)
  require pair.giver != pair.receiver

  if time is some(taken) { @zone_times[pair] = taken } else { _ = @zone_times.swap_remove(pair) }
}
