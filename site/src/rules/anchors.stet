// Finds the anchors, which are the whole tags that show how today's tape lies against last year's.
must not panic

import ./length { Length, meter }
import ./pairing { Link }
import ./rows { Coral, Row }
import ./tag
import ./tolerances { anchor_spacing, drift_slack }

// The places of a colony and its sighting, which both grow in the direction of last year's tape.
pub data Anchor { link: Link, colony: Length, sighting: Length }

pub fn Anchor.drift(self) -> Int { @sighting - @colony }

pub type Anchors { pub readonly all: List<Anchor> }
  claim are_spaced(@all)

pub fn Anchors.new() -> Anchors { Anchors { all: [] } }

pub spec fn are_spaced(all: [Anchor]) -> Bool {
  every later in 0..all.size {
    every earlier in 0..later {
      all[earlier].colony + meter <= all[later].colony
        and all[earlier].sighting + meter <= all[later].sighting
    }
  }
}

// A reversed tape's length adds the same to every drift, so any will do. This takes the longest.
pub fn turn(mark: Int, is_reversed: Bool) -> Int {
  proved require mark.abs() <= 10_000 * meter

  if is_reversed { 1000 * meter - mark } else { mark }
}

pub fn find(register: [Row], slate: [Row], is_reversed: Bool) -> Anchors {
  claim every it in result.all { is_sole_match(it, register, slate, is_reversed) }

  matches = sole_matches(register, slate, is_reversed).sorted_by(it => (it.colony, it.drift()))
  var all = List<Anchor>()
  for at, it in matches {
    is_steady = it.drifts_with(matches.get(at - 1)) or it.drifts_with(matches.get(at + 1))
    if is_steady and it.is_beyond(all.last()) { all.push(it) }
  }

  Anchors { all }
}

// Its rows' tags agree in full with each other and with no other row, and its places are theirs.
pub spec fn is_sole_match(it: Anchor, register: [Row], slate: [Row], is_reversed: Bool) -> Bool {
  colony = register.get(it.link.colony)?.coral() else return false
  sighting = slate.get(it.link.sighting)?.coral() else return false
  it.colony == colony.distance
    and it.sighting == turn(sighting.distance, is_reversed)
    and every index, row in slate {
      if row.reading is :coral(other) {
        tag.compare(colony.tag, other.tag).is_exact() == (index == it.link.sighting)
      }
    }
    and every index, row in register {
      if row.reading is :coral(other) {
        tag.compare(other.tag, sighting.tag).is_exact() == (index == it.link.colony)
      }
    }
}

fn Anchor.drifts_with(self, neighbor: Anchor?) -> Bool {
  neighbor is some(other) and (@drift() - other.drift()).abs() <= drift_slack
}

fn Anchor.is_beyond(self, latest: Anchor?) -> Bool {
  last = latest else return true
  @colony - last.colony >= anchor_spacing and @sighting - last.sighting >= anchor_spacing
}

// A readable row, with the fingerprint that saves comparing most tags.
type Entry { index: Size, coral: Coral, fingerprint: u16 }
  claim @fingerprint == tag.fingerprint(@coral.tag)

fn entries(list: [Row]) -> List<Entry> {
  claim every it in result {
    it.index < list.size and list[it.index].reading == :coral(it.coral)
  }

  claim every index, row in list {
    if row.reading is :coral(_) { result.any(it => it.index == index) }
  }

  var found = List<Entry>()
  for index, row in list {
    if row.reading is :coral(coral) {
      found.push(Entry { index, coral, fingerprint: tag.fingerprint(coral.tag) })
    }
  }

  found
}

fn agree(colony: Entry, sighting: Entry) -> Bool {
  claim result == tag.compare(colony.coral.tag, sighting.coral.tag).is_exact()

  colony.fingerprint == sighting.fingerprint
    and tag.compare(colony.coral.tag, sighting.coral.tag).is_exact()
}

fn sole_matches(register: [Row], slate: [Row], is_reversed: Bool) -> List<Anchor> {
  claim every it in result { is_sole_match(it, register, slate, is_reversed) }

  (colonies, sightings) = (entries(register), entries(slate))
  colonies.filter_map(colony => {
    sighting = try sightings.first_where(it => agree(colony, it))
    if sightings.any(it => it.index != sighting.index and agree(colony, it)) { return none }
    if colonies.any(it => it.index != colony.index and agree(it, sighting)) { return none }
    Anchor {
      link: Link { colony: colony.index, sighting: sighting.index },
      colony: colony.coral.distance,
      sighting: turn(sighting.coral.distance, is_reversed),
    }
  })
}
