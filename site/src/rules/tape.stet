// Today's tape, which may have been laid from the wrong end.
must not panic

import ./length { Length, meter }
import ./rows { Coral }
import ./tag

// A guess adds up two marks, so it can be twice as long as either.
pub type TapeLength = Int where 0 <= it <= 2000 * meter

// A place along either tape. One that's beyond the end of a reversed tape comes out below zero.
pub type Position = Int where -1000 * meter <= it <= 2000 * meter

pub data Tape { length: TapeLength, is_reversed: Bool }

// Turns a mark on today's tape into one on last year's, or the other way around.
pub fn Tape.convert(self, mark: Position) -> Int {
  // Reversed, a mark is as far from one end as it was from the other. Otherwise it stays put.
  claim if @is_reversed { mark + result == @length } else { result == mark }

  if @is_reversed { @length - mark } else { mark }
}

pub proof fn reversing_loses_nothing(tape: Tape, a: Length, b: Length) {
  claim tape.convert(tape.convert(a)) == a
  claim (tape.convert(a) - tape.convert(b)).abs() == (a - b).abs()
}

pub proof fn only_reversing_changes_the_order(tape: Tape, a: Length, b: Length) {
  require a < b
  claim (tape.convert(a) > tape.convert(b)) == tape.is_reversed
}

// Works out how long the tape is, supposing that it's reversed. The tags say, if enough of them
// agree. Otherwise it's the farthest row, rounded up to five meters.
pub fn guess_length(colonies: [Coral], sightings: [Coral]) -> TapeLength {
  farthest = max(farthest_of(colonies), farthest_of(sightings))
  length_from_tags(colonies, sightings) else (max(1, farthest.ceil_div(5 * meter)) * 5 * meter)
}

pub fn farthest_of(corals: [Coral]) -> Int { corals.map(coral => coral.distance).max() else 0 }

// On a reversed tape, a colony's two marks add up to the tape's length.
fn length_from_tags(colonies: [Coral], sightings: [Coral]) -> Int? {
  last_year = Map.of(colonies, colony => (colony.tag, colony.distance))
  legible = sightings.filter(sighting => tag.is_legible(sighting.tag))
  sums = legible.filter_map(seen => (try last_year.get(seen.tag)) + seen.distance).sorted()
  middle = try sums.get(sums.size / 2)
  agreeing = sums.count(sum => (sum - middle).abs() <= meter / 2)
  if agreeing < 2 or 2 * agreeing <= sums.size { return none }
  (middle + meter / 2) / meter * meter
}
