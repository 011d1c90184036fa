// Today's tape, which may have been laid from the wrong end, and may be lined up by the tags.
must not panic

import ./anchors { Anchors }
import ./carrying
import ./length { Length, meter }
import ./tolerances { fewest_anchors }

// A guess adds up two marks, so it can be twice as long as either.
pub type TapeLength = Int where 0 <= it <= 2000 * meter

// A place along either tape. One that's beyond the end of a reversed tape comes out below zero.
pub type Position = Int where -1000 * meter <= it <= 2000 * meter

// Its length is known if she or the tags gave it, and is otherwise a blind guess. It has no
// `anchors` unless she has asked to line it up.
pub data Tape {
  length: TapeLength,
  is_reversed: Bool,
  is_length_known: Bool = true,
  anchors: Anchors = Anchors(),
}

pub fn Tape.is_lined_up(self) -> Bool { @anchors.all.size >= fewest_anchors }

// A blind guess only matters if the sightings' places rest on it. Then nothing joins by itself.
pub fn Tape.needs_length(self) -> Bool {
  @is_reversed and not @is_length_known and not @is_lined_up()
}

// Where a mark on today's tape lies on last year's.
pub fn Tape.place_of(self, mark: Position) -> Int {
  spec along = if @is_reversed { 1000 * meter - mark } else { mark }
  claim if @is_lined_up() { result == carrying.carry(@anchors, :to_last_year, along) }
  claim if 0 <= mark <= 1000 * meter { -1000 * meter <= result <= 2000 * meter }

  if not @is_lined_up() { return @convert(mark) }
  carrying.carry(@anchors, :to_last_year, anchors.turn(mark, @is_reversed))
}

// Where a place on last year's tape lies on today's.
pub fn Tape.mark_of(self, place: Position) -> Int {
  claim if @is_lined_up() {
    along = if @is_reversed { 1000 * meter - result } else { result }
    along == carrying.carry(@anchors, :to_today, place)
  }

  claim if 0 <= place <= 1000 * meter { -1000 * meter <= result <= 2000 * meter }

  if not @is_lined_up() { return @convert(place) }
  anchors.turn(carrying.carry(@anchors, :to_today, place), @is_reversed)
}

// Whether a place on last year's tape is lined up by anchors that are all on one side of it.
pub fn Tape.is_outside_anchors(self, place: Position) -> Bool {
  claim result
    == (@is_lined_up()
      and (@anchors.all.all(it => it.colony < place) or @anchors.all.all(it => it.colony > place)))

  all = @anchors.all
  @is_lined_up() and (place < all[0].colony or place > all[all.size - 1].colony)
}

pub proof fn lining_up_swaps_nothing(tape: Tape, a: Length, b: Length) {
  // `convert` gives the order with the switch off.
  require tape.convert(a) <= tape.convert(b)
  claim tape.place_of(a) <= tape.place_of(b)
  claim tape.mark_of(a) <= tape.mark_of(b)

  if tape.is_lined_up() {
    (from, to) = (anchors.turn(a, tape.is_reversed), anchors.turn(b, tape.is_reversed))
    carrying.keeps_order(tape.anchors, :to_last_year, from, to)
    carrying.keeps_order(tape.anchors, :to_today, min(a, b), max(a, b))
  }
}

pub proof fn lining_up_needs_no_length(tape: Tape, other: Tape, at: Length) {
  require tape.is_lined_up(), other.anchors == tape.anchors, other.is_reversed == tape.is_reversed
  claim other.place_of(at) == tape.place_of(at) and other.mark_of(at) == tape.mark_of(at)
  claim not other.needs_length()
}

// Turns a mark on today's tape into one on last year's, or the other way around, without lining up.
pub fn Tape.convert(self, mark: Position) -> Int {
  // Reversed, a mark is as far from one end as it was from the other. Otherwise it stays put.
  claim if @is_reversed { mark + result == @length } else { result == mark }

  if @is_reversed { @length - mark } else { mark }
}

pub proof fn reversing_loses_nothing(tape: Tape, a: Length, b: Length) {
  claim tape.convert(tape.convert(a)) == a
  claim (tape.convert(a) - tape.convert(b)).abs() == (a - b).abs()
}

pub proof fn only_reversing_changes_the_order(tape: Tape, a: Length, b: Length) {
  require a < b
  claim (tape.convert(a) > tape.convert(b)) == tape.is_reversed
}
