// A quick way to count usable spots while transmitters change channels.
//
// Each spot can bear a certain power of noise and interference, which is its budget. A
// transmitter's load is its power there as a whole-number share of that, so changing its channel
// takes only an addition and a subtraction, and no error builds up. A spot whose loads come too
// close to its budget to be sure is worked out as the map does it, so the counts are exactly the
// report's.
import parallel
import ./decibels { Level }
import ./radio { Channel }
import ./surveys { Survey }

const budget = 10_000_000_000

// Each load is rounded by less than one, and floats are out by far less than a hundred in all.
fn margin(survey: Survey) -> Int { survey.levels.size + 100 }

// The ratio above which the map's rounding reaches the threshold.
fn least_ratio(threshold: Level) -> Int {
  hundredth = decibels.units_per_hundredth
  Int(threshold).ceil_div(hundredth) * hundredth - hundredth / 2
}

// Any power over ten budgets counts as ten, since it jams the spot just the same.
fn load_of(level: Int, bearable: Int) -> Int {
  ten_budgets = bearable + 10 * decibels.units_per_decibel
  share = decibels.linear_share(min(level - ten_budgets, 0), 0)
  (share * F64(10 * budget)).to_int() else panic("a share is finite")
}

// Spots that have the same strongest transmitters, and so are used on the same channels.
pub type Zone {
  strongest: List<Size>,
  always_usable: Size,  // how many more spots are usable on any channels
  spots: List<Size>,    // those that depend on the channels
  loads: List<Int>,     // by transmitter, and then by spot

  // What each spot can bear from one channel, including the load of the signal that it wants.
  capacity: List<Int>,
}

fn Zone.of(survey: Survey, take strongest: List<Size>, candidates: [Size]) -> Zone {
  var always_usable = 0, spots = List<Size>(), capacity = List<Int>(), by_spot = List<List<Int>>()
  for spot in candidates {
    bearable = survey.levels[strongest[0]][spot] - least_ratio(survey.threshold)
    beyond_noise = budget - load_of(survey.noise, bearable)
    if beyond_noise < -margin(survey) { continue }  // It's weak on any channels.

    loads = survey.levels.map(levels => load_of(levels[spot], bearable))
    room = beyond_noise + loads[strongest[0]]
    if room - loads.sum() > margin(survey) {
      always_usable += 1
    } else {
      spots.push(spot)
      capacity.push(room)
      by_spot.push(loads)
    }
  }

  var loads = List<Int>()
  loads.reserve(survey.levels.size * spots.size)
  for transmitter in 0..survey.levels.size {
    for of_spot in by_spot { loads.push(of_spot[transmitter]) }
  }

  Zone { strongest, always_usable, spots, loads, capacity }
}

// This keeps what a zone is working on in a core's cache.
const max_zone_size = 1024

// Each of the survey's spots goes to one zone.
pub fn divide(survey: Survey) -> List<Zone> {
  var groups = Map<List<Size>, List<Size>>()
  for spot in 0..survey.spots {
    groups.get_or_insert(survey.strongest_at(spot), []).push(spot)
  }

  var pieces = List<(List<Size>, List<Size>)>()
  for strongest, spots in groups {
    for piece in spots.chunks(max_zone_size) { pieces.push((strongest, copy piece)) }
  }

  parallel.map(pieces, ((strongest, spots)) => Zone.of(survey, strongest, spots))
}

// Takes one transmitter's loads out of the room that's left on a channel.
fn Zone.occupy(self, edit room: [Int], transmitter: Int) {
  for at, load in @loads_of(transmitter) { room[at] -= load }
}

fn Zone.vacate(self, edit room: [Int], transmitter: Int) {
  for at, load in @loads_of(transmitter) { room[at] += load }
}

fn Zone.loads_of(self, transmitter: Int) -> [Int] {
  @loads[transmitter * @spots.size..][..@spots.size]
}

fn Zone.room_on(self, channel: Channel, channels: [Channel]) -> List<Int> {
  var room = copy @capacity
  for transmitter, own in channels {
    if own == channel { @occupy(edit room, transmitter) }
  }

  room
}

fn Zone.count_with(self, room: [Int], survey: Survey, channels: [Channel]) -> Int {
  doubt = margin(survey)
  var count = room.count(left => left > doubt)
  if room.count(left => left >= -doubt) > count {
    for at, left in room {
      if -doubt <= left <= doubt and survey.is_usable(@spots[at], channels) { count += 1 }
    }
  }

  @always_usable + count
}

pub data Change { transmitter: Size, from: Channel, to: Channel }

// Makes each step's changes in turn, and adds the spots that are then usable to that step's count.
pub fn Zone.count_steps(
  self,
  survey: Survey,
  start: [Channel],
  steps: [List<Change>],
  edit counts: [Int],
) {
  var channels = copy start, in_use = List<Channel>(), least = copy @capacity

  // The room at each spot, on just those channels that the zone has used so far.
  var rooms = Map<Channel, List<Int>>()
  for step, changes in steps {
    for change in changes {
      channels[change.transmitter] = change.to
      if edit rooms.get(change.from) is some(room) { @vacate(edit room, change.transmitter) }
      if edit rooms.get(change.to) is some(room) { @occupy(edit room, change.transmitter) }
    }

    // In a tie, a spot is usable only if it is on each of the tied transmitters' channels.
    in_use.clear()
    for transmitter in @strongest { in_use.push_unique(channels[transmitter]) }
    for index, channel in in_use {
      room = rooms.get_or_insert_by(channel, () => @room_on(channel, channels))
      if index == 0 {
        least.copy_from(room)
      } else {
        for at, left in room { least[at] = min(least[at], left) }
      }
    }

    counts[step] += @count_with(least, survey, channels)
  }
}
