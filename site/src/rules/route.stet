// The search route, which visits every colony that isn't paired in one pass along the tape.
must not panic

import ./board { Board }
import ./pairing { Link }
import ./tape { Position, Tape }
import ./tracks { Placed }

// A paired colony, and the sighting that shows how its tag reads today.
pub data Landmark { colony: Placed, sighting: Placed }

// She passes `before`, finds the colony at `mark` on today's tape, and has gone too far at `after`.
pub data Stop { colony: Placed, mark: Position, before: Landmark?, after: Landmark? }

// Which way she swims along last year's tape.
pub type Heading = up | down

pub fn heading_for(is_reversed: Bool, starts_at_far_end: Bool) -> Heading {
  if is_reversed == starts_at_far_end { :up } else { :down }
}

// This grows as she swims.
fn Heading.progress(self, colony: Placed) -> Int {
  if self == :up { colony.position } else { -colony.position }
}

pub fn plan(laid: Board, starts_at_far_end: Bool) -> List<Stop> {
  spec tracks = laid.tracks

  // The stops are just the readable colonies that aren't paired, and none has two.
  claim every stop in result {
    stop.colony.spot.side == :register and tracks.holds(stop.colony)
  }

  claim every index in 0..tracks.register.size {
    is_wanted = tracks.register[index].reading is :coral(_)
      and not laid.pairing.links.any(link => link.colony == index)
    result.any(stop => stop.colony.spot.index == index) == is_wanted
  }

  claim result.all_distinct(stop => stop.colony.spot.index)

  // A mark is where the colony lies on today's tape, and the marks run from the end that she chose.
  claim every stop in result {
    registered = stop.colony.coral.distance
    stop.mark
      == if tracks.tape.is_lined_up() {
        tracks.tape.mark_of(registered)
      } else if tracks.tape.is_reversed {
        tracks.tape.length - registered
      } else {
        registered
      }
  }

  claim every at in 1..result.size {
    (earlier, later) = (result[at - 1].mark, result[at].mark)
    if starts_at_far_end { earlier >= later } else { earlier <= later }
  }

  // A neighbor is a paired colony, shown with its own sighting.
  claim every stop in result {
    if stop.before is some(it) { is_pair(laid, it) }
  }

  claim every stop in result {
    if stop.after is some(it) { is_pair(laid, it) }
  }

  // It's on the side that it's said to be on, and no paired colony there is nearer.
  spec swim = heading_for(tracks.tape.is_reversed, starts_at_far_end)
  claim every stop in result { stop.is_between_neighbors(swim) }
  claim every stop in result {
    every link in laid.pairing.links { stop.has_neighbor_as_near(tracks.ends(link).0, swim) }
  }

  stops = stops_along(laid, heading_for(laid.tracks.tape.is_reversed, starts_at_far_end))
  prove every at in 1..stops.size {
    (earlier, later) = (stops[at - 1].mark, stops[at].mark)
    if starts_at_far_end { earlier >= later } else { earlier <= later }
  } by {
    (a, b) = (stops[at - 1].colony.coral.distance, stops[at].colony.coral.distance)
    if starts_at_far_end {
      tape.lining_up_swaps_nothing(tracks.tape, b, a)
    } else {
      tape.lining_up_swaps_nothing(tracks.tape, a, b)
    }
  }

  stops
}

spec fn is_pair(laid: Board, landmark: Landmark) -> Bool {
  (colony, sighting) = (landmark.colony, landmark.sighting)
  laid.pairing.links.has(Link { colony: colony.spot.index, sighting: sighting.spot.index })
    and colony.spot.side == :register
    and laid.tracks.holds(colony)
    and sighting.spot.side == :slate
    and laid.tracks.holds(sighting)
}

spec fn Stop.is_between_neighbors(self, heading: Heading) -> Bool {
  here = heading.progress(@colony)
  (if @before is some(it) { heading.progress(it.colony) <= here } else { true })
    and (if @after is some(it) { heading.progress(it.colony) > here } else { true })
}

spec fn Stop.has_neighbor_as_near(self, other: Placed, heading: Heading) -> Bool {
  there = heading.progress(other)
  if there <= heading.progress(@colony) {
    @before is some(it) and there <= heading.progress(it.colony)
  } else {
    @after is some(it) and there >= heading.progress(it.colony)
  }
}

fn stops_along(laid: Board, heading: Heading) -> List<Stop> {
  // Each colony that isn't paired has one stop, and she never has to turn back.
  claim is_permutation(
    result.map(stop => stop.colony),
    laid.tracks.placed(:register).filter(it => not is_paired(laid, it)),
  )
  claim every at in 1..result.size {
    heading.progress(result[at - 1].colony) <= heading.progress(result[at].colony)
  }

  claim result.all_distinct(stop => stop.colony.spot.index)
  claim every stop in result {
    stop == stop_at(stop.colony, laid.tracks.tape, landmarks_on(laid), heading)
  }

  landmarks = landmarks_on(laid)
  missing = laid.tracks.placed(:register).filter(it => not is_paired(laid, it))
  spec as_listed = missing
  in_order = missing.sorted_by(it => heading.progress(it))
  stops = in_order.map(it => stop_at(it, laid.tracks.tape, landmarks, heading))
  prove stops.map(stop => stop.colony) == in_order
  prove as_listed.all_distinct(it => it.spot.index)
  stops
}

fn is_paired(laid: Board, colony: Placed) -> Bool {
  laid.pairing.links.any(link => link.colony == colony.spot.index)
}

fn landmarks_on(laid: Board) -> List<Landmark> {
  claim result.map(it => it.colony.spot.index) == laid.pairing.links.map(link => link.colony)
  claim every it in result { is_pair(laid, it) }
  claim every link in laid.pairing.links { result.any(it => it.colony == laid.tracks.ends(link).0) }

  laid.pairing.links.map(link => {
    (colony, sighting) = laid.tracks.ends(link)
    Landmark { colony, sighting }
  })
}

// Neighbors go by last year's positions, since those were all measured along one tape.
fn stop_at(colony: Placed, today: Tape, landmarks: [Landmark], heading: Heading) -> Stop {
  claim result.colony == colony

  // A neighbor is a landmark on the side that it's said to be on.
  claim if result.before is some(it) { landmarks.has(it) }
  claim if result.after is some(it) { landmarks.has(it) }
  claim result.is_between_neighbors(heading)

  // A side that has a landmark gets a neighbor, and no landmark there is nearer.
  claim every other in landmarks { result.has_neighbor_as_near(other.colony, heading) }

  passed = landmarks.filter(it => heading.progress(it.colony) <= heading.progress(colony))
  ahead = landmarks.filter(it => heading.progress(it.colony) > heading.progress(colony))
  Stop {
    colony,
    mark: today.mark_of(colony.coral.distance),
    before: passed.max_by(it => heading.progress(it.colony)),
    after: ahead.min_by(it => heading.progress(it.colony)),
  }
}
