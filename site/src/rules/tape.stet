// Today's tape, which may have been laid from the wrong end, and may be lined up by the tags.
must not panic

import ./anchors { Anchors }
import ./carrying
import ./length { Length, centimeter, meter }
import ./rows { Coral }
import ./tag { Tag }

// A guess adds up two marks, so it can be twice as long as either.
pub type TapeLength = Int where 0 <= it <= 2000 * meter

// A place along either tape. One that's beyond the end of a reversed tape comes out below zero.
pub type Position = Int where -1000 * meter <= it <= 2000 * meter

// Its length `is_rough` if neither she nor the tags gave it. It has no `anchors` unless she has
// asked to line it up.
pub data Tape {
  length: TapeLength,
  is_reversed: Bool,
  is_rough: Bool = false,
  anchors: Anchors = Anchors(),
}

pub fn Tape.is_lined_up(self) -> Bool { @anchors.all.size >= anchors.fewest }

// Whether the sightings' places rest on a blind guess at the length.
pub fn Tape.is_blind(self) -> Bool { @is_reversed and @is_rough and not @is_lined_up() }

// Where a mark on today's tape lies on last year's.
pub fn Tape.place_of(self, mark: Position) -> Int {
  spec along = if @is_reversed { 1000 * meter - mark } else { mark }
  claim if @is_lined_up() { result == carrying.carry(@anchors, :to_last_year, along) }
  claim if 0 <= mark <= 1000 * meter { -1000 * meter <= result <= 2000 * meter }

  if not @is_lined_up() { return @convert(mark) }
  carrying.carry(@anchors, :to_last_year, anchors.turn(mark, @is_reversed))
}

// Where a place on last year's tape lies on today's.
pub fn Tape.mark_of(self, place: Position) -> Int {
  claim if @is_lined_up() {
    along = if @is_reversed { 1000 * meter - result } else { result }
    along == carrying.carry(@anchors, :to_today, place)
  }

  claim if 0 <= place <= 1000 * meter { -1000 * meter <= result <= 2000 * meter }

  if not @is_lined_up() { return @convert(place) }
  anchors.turn(carrying.carry(@anchors, :to_today, place), @is_reversed)
}

// Whether a place on last year's tape is lined up by anchors that are all on one side of it.
pub fn Tape.is_outside_anchors(self, place: Position) -> Bool {
  claim result
    == (@is_lined_up()
      and (@anchors.all.all(it => it.colony < place) or @anchors.all.all(it => it.colony > place)))

  all = @anchors.all
  @is_lined_up() and (place < all[0].colony or place > all[all.size - 1].colony)
}

pub proof fn lining_up_swaps_nothing(tape: Tape, a: Length, b: Length) {
  // `convert` gives the order with the switch off.
  require tape.convert(a) <= tape.convert(b)
  claim tape.place_of(a) <= tape.place_of(b)
  claim tape.mark_of(a) <= tape.mark_of(b)

  if tape.is_lined_up() {
    (from, to) = (anchors.turn(a, tape.is_reversed), anchors.turn(b, tape.is_reversed))
    carrying.keeps_order(tape.anchors, :to_last_year, from, to)
    carrying.keeps_order(tape.anchors, :to_today, min(a, b), max(a, b))
  }
}

pub proof fn lining_up_needs_no_length(tape: Tape, other: Tape, at: Length) {
  require tape.is_lined_up(), other.anchors == tape.anchors, other.is_reversed == tape.is_reversed
  claim other.place_of(at) == tape.place_of(at) and other.mark_of(at) == tape.mark_of(at)
  claim not other.is_blind()
}

// Turns a mark on today's tape into one on last year's, or the other way around, without lining up.
pub fn Tape.convert(self, mark: Position) -> Int {
  // Reversed, a mark is as far from one end as it was from the other. Otherwise it stays put.
  claim if @is_reversed { mark + result == @length } else { result == mark }

  if @is_reversed { @length - mark } else { mark }
}

pub proof fn reversing_loses_nothing(tape: Tape, a: Length, b: Length) {
  claim tape.convert(tape.convert(a)) == a
  claim (tape.convert(a) - tape.convert(b)).abs() == (a - b).abs()
}

pub proof fn only_reversing_changes_the_order(tape: Tape, a: Length, b: Length) {
  require a < b
  claim (tape.convert(a) > tape.convert(b)) == tape.is_reversed
}

// Works out how long the tape is, supposing that it's reversed. The tags say, if enough of them
// agree. Otherwise it's the farthest row, rounded up to five meters.
pub fn guess(colonies: [Coral], sightings: [Coral], is_reversed: Bool) -> Tape {
  if length_from_tags(colonies, sightings) is some(length) { return Tape { length, is_reversed } }
  farthest = max(farthest_of(colonies), farthest_of(sightings))
  Tape { length: max(1, farthest.ceil_div(5 * meter)) * 5 * meter, is_reversed, is_rough: true }
}

pub fn farthest_of(corals: [Coral]) -> Int { corals.map(coral => coral.distance).max() else 0 }

pub fn length_from_tags(colonies: [Coral], sightings: [Coral]) -> TapeLength? {
  lengths = lengths_by_tag(colonies, sightings).sorted()
  middle = try lengths.get(lengths.size / 2)
  agreeing = lengths.filter(it => (it - middle).abs() <= meter / 2)
  if agreeing.size < 2 or 2 * agreeing.size <= lengths.size { return none }

  // Most transects are whole meters long, but rounding any farther could settle a tie.
  median = (agreeing[(agreeing.size - 1) / 2] + agreeing[agreeing.size / 2]) / 2
  whole = (median + meter / 2) / meter * meter
  if (whole - median).abs() <= 10 * centimeter { whole } else { median }
}

// On a reversed tape, a colony's two marks add up to the tape's length. A tag that's in two places
// in one list can't say which is its own.
fn lengths_by_tag(colonies: [Coral], sightings: [Coral]) -> List<TapeLength> {
  written = colonies.map(it => Written { tag: it.tag, mark: it.distance, is_today: false })
    + sightings.map(it => Written { tag: it.tag, mark: it.distance, is_today: true })
  by_tag(written.filter(it => tag.is_legible(it.tag))).filter_map(same => {
    TapeLength((try only_mark(same, is_today: false)) + (try only_mark(same, is_today: true)))
  })
}

data Written { tag: Tag, mark: Length, is_today: Bool }

fn Written.agrees_with_any(self, others: [Written]) -> Bool {
  others.any(it => tag.compare(it.tag, @tag).is_exact())
}

// Gathers each tag's rows, in all its spellings. 112 agrees with both 1-12 and 11-2, and then the
// three count as one tag, so that the order of the rows decides nothing.
fn by_tag(rows: [Written]) -> List<List<Written>> {
  var by_fingerprint = Map<u16, List<List<Written>>>()
  for row in rows {
    edit groups = by_fingerprint.get_or_insert(tag.fingerprint(row.tag), [])
    same = groups.filter(group => row.agrees_with_any(group)).flatten()
    groups.retain(group => not row.agrees_with_any(group))
    groups.push(same + [row])
  }

  by_fingerprint.values().flatten()
}

fn only_mark(rows: [Written], is_today: Bool) -> Length? {
  marks = rows.filter(it => it.is_today == is_today).map(it => it.mark)
  if marks.min() == marks.max() { marks.first() } else { none }
}
