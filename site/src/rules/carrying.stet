// Carries a place from one year's tape to the other's, by the anchors on either side of it.
must not panic

import ./anchors { Anchor, Anchors }
import ./length { Length, meter }

pub type Way = to_last_year | to_today

pub fn Way.from(self, anchor: Anchor) -> Length {
  if self == :to_today { anchor.colony } else { anchor.sighting }
}

pub fn Way.to(self, anchor: Anchor) -> Length {
  if self == :to_today { anchor.sighting } else { anchor.colony }
}

pub fn carry(pinned: Anchors, way: Way, place: Int) -> Int {
  proved require pinned.all.size >= 1, place.abs() <= 2000 * meter
  spec first = pinned.all[0]
  spec last = pinned.all[pinned.all.size - 1]

  // An anchor lands on its partner, and nothing crosses one.
  claim every it in pinned.all {
    (if place <= way.from(it) { result <= way.to(it) })
      and (if place >= way.from(it) { result >= way.to(it) })
  }

  // Outside the anchors, the nearest one's drift applies.
  claim if place <= way.from(first) { result - place == way.to(first) - way.from(first) }
  claim if place >= way.from(last) { result - place == way.to(last) - way.from(last) }

  // Between two, it's in proportion, to the nearest millimeter.
  claim every at in 1..pinned.all.size {
    (low, high) = (pinned.all[at - 1], pinned.all[at])
    (run, rise) = (way.from(high) - way.from(low), way.to(high) - way.to(low))
    if way.from(low) <= place < way.from(high) {
      -run < 2 * ((result - way.to(low)) * run - (place - way.from(low)) * rise) <= run
    }
  }

  all = pinned.all
  passed = all.partition_point(it => way.from(it) <= place)
  if passed == 0 { return way.to(all[0]) + place - way.from(all[0]) }
  (from, to) = (way.from(all[passed - 1]), way.to(all[passed - 1]))
  next = all.get(passed) else return to + place - from
  to + share(place - from, way.from(next) - from, way.to(next) - to)
}

// What's to `rise` as `part` is to `run`, to the nearest whole number.
fn share(part: Length, run: Length, rise: Length) -> Int {
  proved require part < run
  claim -run < 2 * (result * run - part * rise) <= run
  claim 0 <= result <= rise

  (2 * part * rise + run) / (2 * run)
}

pub proof fn keeps_order(pinned: Anchors, way: Way, a: Int, b: Int) {
  require pinned.all.size >= 1, -2000 * meter <= a <= b <= 2000 * meter
  claim carry(pinned, way, a) <= carry(pinned, way, b)
}
