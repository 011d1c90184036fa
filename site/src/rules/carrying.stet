// Carries a place from one year's tape to the other's, by the anchors on either side of it.
must not panic

import ./anchors { Anchor }
import ./length { Length, longest }
import ./reversing
import ./tape { Position, Tape }

// The marks of last year's tape, or those of today's, whichever way it runs.
type Ruler = last_year | today | today_reversed

fn Ruler.mark(self, anchor: Anchor) -> Length {
  if self == :last_year { anchor.colony } else { anchor.sighting }
}

// How far `mark` is past an anchor, going the way that last year's tape runs.
fn Ruler.past(self, anchor: Anchor, mark: Int) -> Int {
  proved require mark.abs() <= 10 * longest
  claim result == match self {
    :last_year => mark - anchor.colony
    :today => mark - anchor.sighting
    :today_reversed => anchor.sighting - mark
  }

  reversing.turn(mark - @mark(anchor), self == :today_reversed)
}

// The mark that's a `stretch` past an anchor.
fn Ruler.onward(self, anchor: Anchor, stretch: Int) -> Int {
  proved require stretch.abs() <= 3 * longest
  claim @past(anchor, result) == stretch

  @mark(anchor) + reversing.turn(stretch, self == :today_reversed)
}

// How far one anchor is past another.
fn Ruler.span(self, low: Anchor, high: Anchor) -> Int { @past(low, @mark(high)) }

pub type Way = to_last_year | to_today

// The ruler that a place is carried from, and the one that it's carried to.
fn Way.rulers(self, tape: Tape) -> (Ruler, Ruler) {
  today: Ruler = if tape.is_reversed { :today_reversed } else { :today }
  if self == :to_today { (:last_year, today) } else { (today, :last_year) }
}

pub fn carry(tape: Tape, way: Way, place: Position) -> Int {
  proved require tape.anchors.size >= 1
  spec first = tape.anchors[0]
  spec last = tape.anchors[tape.anchors.size - 1]
  spec from = way.rulers(tape).0
  spec to = way.rulers(tape).1

  // An anchor lands on its partner, and nothing crosses one.
  claim every it in tape.anchors {
    (if from.past(it, place) <= 0 { to.past(it, result) <= 0 })
      and (if from.past(it, place) >= 0 { to.past(it, result) >= 0 })
  }

  // Outside the anchors, the nearest one's drift applies.
  claim if from.past(first, place) <= 0 { to.past(first, result) == from.past(first, place) }
  claim if from.past(last, place) >= 0 { to.past(last, result) == from.past(last, place) }

  // Between two, it's in proportion, to the nearest millimeter.
  claim every at in 1..tape.anchors.size {
    (low, high) = (tape.anchors[at - 1], tape.anchors[at])
    (part, run, rise) = (from.past(low, place), from.span(low, high), to.span(low, high))
    if 0 <= part < run { -run < 2 * (to.past(low, result) * run - part * rise) <= run }
  }

  all = tape.anchors
  (source, target) = way.rulers(tape)
  passed = all.partition_point(it => source.past(it, place) >= 0)
  if passed == 0 { return target.onward(all[0], source.past(all[0], place)) }
  low = all[passed - 1]
  part = source.past(low, place)
  high = all.get(passed) else return target.onward(low, part)
  target.onward(low, share(part, source.span(low, high), target.span(low, high)))
}

// What's to `rise` as `part` is to `run`, to the nearest whole number.
fn share(part: Length, run: Length, rise: Length) -> Int {
  proved require part < run
  claim -run < 2 * (result * run - part * rise) <= run
  claim 0 <= result <= rise

  (2 * part * rise + run) / (2 * run)
}

pub proof fn keeps_order(tape: Tape, way: Way, a: Position, b: Position) {
  require tape.anchors.size >= 1

  spec first = tape.anchors[0]
  spec from = way.rulers(tape).0
  spec to = way.rulers(tape).1

  require from.past(first, a) <= from.past(first, b)

  claim to.past(first, carry(tape, way, a)) <= to.past(first, carry(tape, way, b))

  // An anchor between the two keeps them apart, and otherwise they're in proportion to one span.
  all = tape.anchors
  passed = all.partition_point(it => from.past(it, a) >= 0)
  if 0 < passed < all.size and from.past(all[passed], b) < 0 {
    (low, high) = (all[passed - 1], all[passed])
    (run, rise) = (from.span(low, high), to.span(low, high))
    (of_a, of_b) = (to.past(low, carry(tape, way, a)), to.past(low, carry(tape, way, b)))
    prove 2 * (of_a * run - from.past(low, a) * rise) <= run
    prove -run < 2 * (of_b * run - from.past(low, b) * rise)
    prove from.past(low, a) * rise <= from.past(low, b) * rise
    prove of_a <= of_b
  }
}
