// Finds the anchors, which are the whole tags that show how today's tape lies against last year's.
must not panic

import ./length { Length, meter }
import ./pairing { Link }
import ./reversing
import ./rows { Coral, Row }
import ./tag
import ./tolerances { anchor_spacing, drift_slack }

// The distances of a colony and its sighting, each as it's written on its own tape.
pub data Anchor { link: Link, colony: Length, sighting: Length }

// Each is at least a meter past the one before on both tapes, going the way that last year's runs.
pub spec fn are_spaced(all: [Anchor], is_reversed: Bool) -> Bool {
  every later in 0..all.size {
    every earlier in 0..later {
      (low, high) = (all[earlier], all[later])
      low.colony + meter <= high.colony
        and if is_reversed {
          high.sighting + meter <= low.sighting
        } else {
          low.sighting + meter <= high.sighting
        }
    }
  }
}

// It only compares one match with another, so a reversed tape's length plays no part.
pub fn find(register: [Row], slate: [Row], is_reversed: Bool) -> List<Anchor> {
  claim every it in result { is_sole_match(it, register, slate) }
  claim are_spaced(result, is_reversed)

  matches = sole_matches(register, slate)
    .sorted_by(it => (it.colony, reversing.turn(it.sighting, is_reversed)))
  var all = List<Anchor>()
  for at, it in matches {
    is_steady = it.drifts_with(matches.get(at - 1), is_reversed)
      or it.drifts_with(matches.get(at + 1), is_reversed)
    if is_steady and it.is_beyond(all.last(), is_reversed) { all.push(it) }
  }

  all
}

// Its rows' tags agree in full with each other and with no other row, and its places are theirs.
pub spec fn is_sole_match(it: Anchor, register: [Row], slate: [Row]) -> Bool {
  colony = register.get(it.link.colony)?.coral() else return false
  sighting = slate.get(it.link.sighting)?.coral() else return false
  it.colony == colony.distance
    and it.sighting == sighting.distance
    and every index, row in slate {
      if row.reading is :coral(other) {
        tag.compare(colony.tag, other.tag).is_exact() == (index == it.link.sighting)
      }
    }
    and every index, row in register {
      if row.reading is :coral(other) {
        tag.compare(other.tag, sighting.tag).is_exact() == (index == it.link.colony)
      }
    }
}

// How far it's past `other` on last year's tape, and on today's.
fn Anchor.past(self, other: Anchor, is_reversed: Bool) -> (Int, Int) {
  (@colony - other.colony, reversing.turn(@sighting - other.sighting, is_reversed))
}

// Two that drift alike are as far apart on both tapes.
fn Anchor.drifts_with(self, neighbor: Anchor?, is_reversed: Bool) -> Bool {
  (last_year, today) = @past(neighbor else return false, is_reversed)
  (today - last_year).abs() <= drift_slack
}

fn Anchor.is_beyond(self, latest: Anchor?, is_reversed: Bool) -> Bool {
  (last_year, today) = @past(latest else return true, is_reversed)
  last_year >= anchor_spacing and today >= anchor_spacing
}

// A readable row, with the fingerprint that saves comparing most tags.
type Entry { index: Size, coral: Coral, fingerprint: u16 }
  claim @fingerprint == tag.fingerprint(@coral.tag)

fn entries(list: [Row]) -> List<Entry> {
  claim every it in result {
    it.index < list.size and list[it.index].reading == :coral(it.coral)
  }

  claim every index, row in list {
    if row.reading is :coral(_) { result.any(it => it.index == index) }
  }

  var found = List<Entry>()
  for index, row in list {
    if row.reading is :coral(coral) {
      found.push(Entry { index, coral, fingerprint: tag.fingerprint(coral.tag) })
    }
  }

  found
}

fn agree(colony: Entry, sighting: Entry) -> Bool {
  claim result == tag.compare(colony.coral.tag, sighting.coral.tag).is_exact()

  colony.fingerprint == sighting.fingerprint
    and tag.compare(colony.coral.tag, sighting.coral.tag).is_exact()
}

fn sole_matches(register: [Row], slate: [Row]) -> List<Anchor> {
  claim every it in result { is_sole_match(it, register, slate) }

  (colonies, sightings) = (entries(register), entries(slate))
  colonies.filter_map(colony => {
    sighting = try sightings.first_where(it => agree(colony, it))
    if sightings.any(it => it.index != sighting.index and agree(colony, it)) { return none }
    if colonies.any(it => it.index != colony.index and agree(it, sighting)) { return none }
    Anchor {
      link: Link { colony: colony.index, sighting: sighting.index },
      colony: colony.coral.distance,
      sighting: sighting.coral.distance,
    }
  })
}
