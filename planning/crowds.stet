// Compares many places with many others, without going through every pair. It draws one pair. If
// those are apart, the same reason parts many more, and only the rest still have to be compared.
// As in quicksort, the draws decide how long that takes, and never the answer.

part of footprint

// With at most this many on one side, it's quicker to try every pair.
const few = 4

const golden_ratio: u64 = 0x9e37_79b9_7f4a_7c15

// A reason for places to be apart.
type Cut =
  | at_size(Int)  // A write with a longer path can't change a place with one that's no longer.
  | at_key(level: Size, key: read Term)  // An index below this key isn't one at or above it.

// A write is apart from each place on the opposite side of a cut.
type Side = low | high | neither

type Role = written | other

pub fn borrowed(places: [Place]) -> List<read Place> {
  claim result.size == places.size and every i in 0..places.size { identical(result[i], places[i]) }

  var all = List<read Place>()
  for place in places { all.push(place) }
  all
}

pub fn may_change_places(writes: [read Place], places: [read Place]) -> Bool {
  claim result == not every written in writes {
    every place in places { are_apart(written, place) }
  }

  if min(writes.size, places.size) <= few {
    return writes.any(written => places.any(place => may_change_place(written, place)))
  }

  cut = cut_between(drawn(writes, places.size), drawn(places, writes.size + 1)) else return true

  // allow(may-not-terminate): each call has fewer pairs, since none has the one that was drawn
  may_change_places(cut.writes_on(:low, writes), cut.places_off(:high, places))
    or may_change_places(cut.writes_on(:high, writes), cut.places_off(:low, places))
    or may_change_places(cut.writes_on(:neither, writes), places)
}

// Whether writing any of the places may change a later one.
pub fn may_change_each_other(places: [read Place]) -> Bool {
  claim result == not every j in 0..places.size {
    every i in 0..j { are_apart(places[i], places[j]) }
  }

  if places.size < 2 { return false }
  (earlier, later) = (places[..places.size / 2], places[places.size / 2..])
  may_change_places(earlier, later)
    or may_change_each_other(earlier)
    or may_change_each_other(later)
}

// Picks a place by Fibonacci hashing. Importing `random` would give each user a license to ship.
fn drawn(places: [read Place], seed: Int) -> read Place {
  claim any place in places { identical(place, result) }

  hash = (u64(seed) *% golden_ratio +% u64(places.size)) *% golden_ratio
  places[Int(hash >> 16) % places.size]
}

fn cut_between(written: read Place, other: read Place) -> Cut? {
  claim (result is none) == not are_apart(written, other)

  if other.path.size < written.path.size { return :at_size(other.path.size) }
  for level, key in written.path {
    rival = other.path[level]
    if always_differ(key, rival) {
      higher = if base_and_offset(key).1 > base_and_offset(rival).1 { key } else { rival }
      return :at_key(level, higher)
    }
  }

  none
}

fn Cut.writes_on(self, side: Side, writes: [read Place]) -> List<read Place> {
  writes.filter(written => @side_of(written, :written) == side)
}

fn Cut.places_off(self, side: Side, places: [read Place]) -> List<read Place> {
  places.filter(place => @side_of(place, :other) != side)
}

fn Cut.side_of(self, place: Place, role: Role) -> Side {
  match self {
    :at_size(size) if role == :written and place.path.size > size => :high
    :at_size(size) if role == :other and place.path.size <= size => :low
    :at_key(level, key) if level < place.path.size => {
      (base, offset) = base_and_offset(place.path[level])
      (cut_base, cut_offset) = base_and_offset(key)
      if not is_same(base, cut_base) {
        :neither
      } else if offset < cut_offset {
        :low
      } else {
        :high
      }
    }
    else => :neither
  }
}
