// Today's tape, which may have been laid from the wrong end, and may be lined up by the tags.
must not panic

import ./anchors { Anchor }
import ./carrying
import ./length { Length, longest }
import ./reversing
import ./tolerances { fewest_anchors }

// A guess adds up two marks, so it can be twice as long as either.
pub type TapeLength = Int where 0 <= it <= 2 * longest

// A place along either tape. One that's beyond the end of a reversed tape comes out below zero.
pub type Position = Int where -longest <= it <= 2 * longest

// Its length is known if she or the tags gave it, and is otherwise a blind guess. It has no
// `anchors` unless she has asked to line it up.
pub type Tape {
  pub readonly length: TapeLength,
  pub readonly is_reversed: Bool,
  pub readonly is_length_known: Bool = true,
  pub readonly anchors: List<Anchor> = [],
}
  claim anchors.are_spaced(@anchors, @is_reversed)

pub fn Tape.new(length: TapeLength, is_reversed: Bool, is_length_known: Bool = true) -> Tape {
  Tape { length, is_reversed, is_length_known }
}

// The same tape, run this way and lined up by the anchors that were `found` for it.
pub fn Tape.switched(self, is_reversed: Bool, take found: List<Anchor>) -> Tape {
  proved require anchors.are_spaced(found, is_reversed)

  Tape { ..self, is_reversed, anchors: found }
}

pub fn Tape.is_lined_up(self) -> Bool { @anchors.size >= fewest_anchors }

// A blind guess only matters if the sightings' places rest on it. Then nothing joins by itself.
pub fn Tape.needs_length(self) -> Bool {
  @is_reversed and not @is_length_known and not @is_lined_up()
}

// Turns a mark on today's tape into one on last year's, or the other way around, without lining up.
pub fn Tape.convert(self, mark: Position) -> Int {
  // Reversed, a mark is as far from one end as it was from the other. Otherwise it stays put.
  claim if @is_reversed { mark + result == @length } else { result == mark }

  last_years_zero = if @is_reversed { @length } else { 0 }
  reversing.turn(mark - last_years_zero, @is_reversed)
}

// Where a mark on today's tape lies on last year's.
pub fn Tape.place_of(self, mark: Position) -> Int {
  claim if @is_lined_up() { result == carrying.carry(self, :to_last_year, mark) }
  claim if 0 <= mark <= longest { -longest <= result <= 2 * longest }

  if not @is_lined_up() { return @convert(mark) }
  carrying.carry(self, :to_last_year, mark)
}

// Where a place on last year's tape lies on today's.
pub fn Tape.mark_of(self, place: Position) -> Int {
  claim if @is_lined_up() { result == carrying.carry(self, :to_today, place) }
  claim if 0 <= place <= longest { -longest <= result <= 2 * longest }

  if not @is_lined_up() { return @convert(place) }
  carrying.carry(self, :to_today, place)
}

// Whether a place on last year's tape is lined up by anchors that are all on one side of it.
pub fn Tape.is_outside_anchors(self, place: Position) -> Bool {
  claim result
    == (@is_lined_up()
      and (@anchors.all(it => it.colony < place) or @anchors.all(it => it.colony > place)))

  @is_lined_up() and (place < @anchors[0].colony or place > @anchors[@anchors.size - 1].colony)
}

// The least and the most that an anchor's sighting has drifted from its colony. It's none for a
// reversed tape, whose drifts would depend on a length that lining up does without.
pub fn Tape.drifts(self) -> (Int, Int)? {
  if @is_reversed { return none }
  all = @anchors.map(it => it.sighting - it.colony)
  (try all.min(), try all.max())
}

pub proof fn reversing_loses_nothing(tape: Tape, a: Length, b: Length) {
  claim tape.convert(tape.convert(a)) == a
  claim (tape.convert(a) - tape.convert(b)).abs() == (a - b).abs()
}

pub proof fn only_reversing_changes_the_order(tape: Tape, a: Length, b: Length) {
  require a < b
  claim (tape.convert(a) > tape.convert(b)) == tape.is_reversed
}

pub proof fn lining_up_swaps_nothing(tape: Tape, a: Length, b: Length) {
  // `convert` gives the order with the switch off.
  require tape.convert(a) <= tape.convert(b)
  claim tape.place_of(a) <= tape.place_of(b)
  claim tape.mark_of(a) <= tape.mark_of(b)

  if tape.is_lined_up() {
    carrying.keeps_order(tape, :to_last_year, a, b)
    carrying.keeps_order(tape, :to_today, min(a, b), max(a, b))
  }
}

pub proof fn lining_up_needs_no_length(tape: Tape, other: Tape, at: Length) {
  require tape.is_lined_up(), other.anchors == tape.anchors, other.is_reversed == tape.is_reversed
  claim other.place_of(at) == tape.place_of(at) and other.mark_of(at) == tape.mark_of(at)
  claim not other.needs_length()
}
