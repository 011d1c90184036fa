// Works out how long today's tape is, supposing that it's reversed, when she hasn't said.
must not panic

import ./length { Length, meter }
import ./rows { Coral }
import ./tag { Tag }
import ./tape { Tape, TapeLength }
import ./tolerances { length_slack, length_step, rounding_slack }

// The tags say, if enough of them agree. Otherwise it's a blind guess: the farthest row, rounded
// up.
pub fn guess(colonies: [Coral], sightings: [Coral], is_reversed: Bool) -> Tape {
  if from_tags(colonies, sightings) is some(length) { return Tape(length, is_reversed) }
  farthest = max(farthest_of(colonies), farthest_of(sightings))
  rounded_up = max(1, farthest.ceil_div(length_step)) * length_step
  Tape(rounded_up, is_reversed, is_length_known: false)
}

pub fn farthest_of(corals: [Coral]) -> Int { corals.map(coral => coral.distance).max() else 0 }

// It takes two tags that agree, and they have to be most of those that have a say.
pub fn from_tags(colonies: [Coral], sightings: [Coral]) -> TapeLength? {
  lengths = lengths_by_tag(colonies, sightings).sorted()
  middle = try lengths.get(lengths.size / 2)
  agreeing = lengths.filter(it => (it - middle).abs() <= length_slack)
  if agreeing.size < 2 or 2 * agreeing.size <= lengths.size { return none }

  median = (agreeing[(agreeing.size - 1) / 2] + agreeing[agreeing.size / 2]) / 2
  whole = (median + meter / 2) / meter * meter
  if (whole - median).abs() <= rounding_slack { whole } else { median }
}

// On a reversed tape, a colony's two marks add up to the tape's length. A tag that's in two places
// in one list can't say which is its own.
fn lengths_by_tag(colonies: [Coral], sightings: [Coral]) -> List<TapeLength> {
  written = colonies.map(it => Written { tag: it.tag, mark: it.distance, is_today: false })
    + sightings.map(it => Written { tag: it.tag, mark: it.distance, is_today: true })
  by_tag(written.filter(it => tag.is_legible(it.tag))).filter_map(same => {
    TapeLength((try only_mark(same, is_today: false)) + (try only_mark(same, is_today: true)))
  })
}

data Written { tag: Tag, mark: Length, is_today: Bool }

fn Written.agrees_with_any(self, others: [Written]) -> Bool {
  others.any(it => tag.compare(it.tag, @tag).is_exact())
}

// Gathers each tag's rows, in all its spellings. 112 agrees with both 1-12 and 11-2, and then the
// three count as one tag, so that the order of the rows decides nothing.
fn by_tag(rows: [Written]) -> List<List<Written>> {
  var by_fingerprint = Map<u16, List<List<Written>>>()
  for row in rows {
    edit groups = by_fingerprint.get_or_insert(tag.fingerprint(row.tag), [])
    same = groups.filter(group => row.agrees_with_any(group)).flatten()
    groups.retain(group => not row.agrees_with_any(group))
    groups.push(same + [row])
  }

  by_fingerprint.values().flatten()
}

fn only_mark(rows: [Written], is_today: Bool) -> Length? {
  marks = rows.filter(it => it.is_today == is_today).map(it => it.mark)
  if marks.min() == marks.max() { marks.first() } else { none }
}
