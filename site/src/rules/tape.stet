// Today's tape, which may have been laid from the wrong end.
must not panic

import ./length { Length, centimeter, meter }
import ./rows { Coral }
import ./tag

// A guess adds up two marks, so it can be twice as long as either.
pub type TapeLength = Int where 0 <= it <= 2000 * meter

// A place along either tape. One that's beyond the end of a reversed tape comes out below zero.
pub type Position = Int where -1000 * meter <= it <= 2000 * meter

// Its length `is_rough` if neither she nor the tags gave it.
pub data Tape { length: TapeLength, is_reversed: Bool, is_rough: Bool = false }

// Whether the sightings' places rest on a blind guess at the length.
pub fn Tape.is_blind(self) -> Bool { @is_reversed and @is_rough }

// Turns a mark on today's tape into one on last year's, or the other way around.
pub fn Tape.convert(self, mark: Position) -> Int {
  // Reversed, a mark is as far from one end as it was from the other. Otherwise it stays put.
  claim if @is_reversed { mark + result == @length } else { result == mark }

  if @is_reversed { @length - mark } else { mark }
}

pub proof fn reversing_loses_nothing(tape: Tape, a: Length, b: Length) {
  claim tape.convert(tape.convert(a)) == a
  claim (tape.convert(a) - tape.convert(b)).abs() == (a - b).abs()
}

pub proof fn only_reversing_changes_the_order(tape: Tape, a: Length, b: Length) {
  require a < b
  claim (tape.convert(a) > tape.convert(b)) == tape.is_reversed
}

// Works out how long the tape is, supposing that it's reversed. The tags say, if enough of them
// agree. Otherwise it's the farthest row, rounded up to five meters.
pub fn guess(colonies: [Coral], sightings: [Coral], is_reversed: Bool) -> Tape {
  if length_from_tags(colonies, sightings) is some(length) { return Tape { length, is_reversed } }
  farthest = max(farthest_of(colonies), farthest_of(sightings))
  Tape { length: max(1, farthest.ceil_div(5 * meter)) * 5 * meter, is_reversed, is_rough: true }
}

pub fn farthest_of(corals: [Coral]) -> Int { corals.map(coral => coral.distance).max() else 0 }

pub fn length_from_tags(colonies: [Coral], sightings: [Coral]) -> TapeLength? {
  lengths = lengths_by_tag(colonies, sightings).sorted()
  middle = try lengths.get(lengths.size / 2)
  agreeing = lengths.filter(it => (it - middle).abs() <= meter / 2)
  if agreeing.size < 2 or 2 * agreeing.size <= lengths.size { return none }

  // Most transects are whole meters long, but rounding any farther could settle a tie.
  median = (agreeing[(agreeing.size - 1) / 2] + agreeing[agreeing.size / 2]) / 2
  whole = (median + meter / 2) / meter * meter
  if (whole - median).abs() <= 10 * centimeter { whole } else { median }
}

// On a reversed tape, a colony's two marks add up to the tape's length. A tag that's registered in
// two places can't say which is its own.
fn lengths_by_tag(colonies: [Coral], sightings: [Coral]) -> List<TapeLength> {
  last_year = colonies.map(colony => (tag.outline(colony.tag), colony))
  sightings.filter(seen => tag.is_legible(seen.tag)).filter_map(seen => {
    outline = tag.outline(seen.tag)
    same = last_year.filter(it => it.0 == outline and tag.compare(it.1.tag, seen.tag).is_exact())
    marks = same.map(it => it.1.distance)
    mark = try marks.first()
    if marks.all(it => it == mark) { TapeLength(mark + seen.distance) } else { none }
  })
}
