// The search route, which visits every colony that isn't paired in one pass along the tape.
import ./board { Board, Placed }

// A paired colony, and the sighting that shows how its tag reads today.
pub data Landmark { colony: Placed, sighting: Placed }

// She passes `before`, then reaches the colony, and has gone too far at `after`.
pub data Stop { colony: Placed, before: Landmark?, after: Landmark? }

// Which way she swims along last year's tape.
pub type Heading = up | down

pub fn heading_for(is_reversed: Bool, starts_at_far_end: Bool) -> Heading {
  if is_reversed == starts_at_far_end { :up } else { :down }
}

// This grows as she swims.
fn Heading.progress(self, colony: Placed) -> Int {
  if self == :up { colony.position } else { -colony.position }
}

pub fn plan(laid: Board, heading: Heading) -> List<Stop> {
  // Each colony that isn't paired has one stop, and she never has to turn back.
  claim is_permutation(
    result.map(stop => stop.colony),
    laid.tracks.placed(:register).filter(it => not is_paired(laid, it)),
  )
  claim every at in 1..result.size {
    heading.progress(result[at - 1].colony) <= heading.progress(result[at].colony)
  }

  claim every stop in result { stop == stop_at(stop.colony, landmarks_on(laid), heading) }

  landmarks = landmarks_on(laid)
  missing = laid.tracks.placed(:register).filter(it => not is_paired(laid, it))
  in_order = missing.sorted_by(it => heading.progress(it))
  stops = in_order.map(it => stop_at(it, landmarks, heading))
  prove stops.map(stop => stop.colony) == in_order
  stops
}

fn is_paired(laid: Board, colony: Placed) -> Bool {
  laid.pairing.links.any(link => link.colony == colony.spot.index)
}

fn landmarks_on(laid: Board) -> List<Landmark> {
  claim result.map(it => it.colony.spot.index) == laid.pairing.links.map(link => link.colony)

  laid.pairing.links.map(link => {
    (colony, sighting) = laid.tracks.ends(link)
    Landmark { colony, sighting }
  })
}

// Neighbors go by last year's positions, since those were all measured along one tape.
fn stop_at(colony: Placed, landmarks: [Landmark], heading: Heading) -> Stop {
  claim result.colony == colony

  // A neighbor is a landmark on the side that it's said to be on.
  spec here = heading.progress(colony)
  claim if result.before is some(it) { landmarks.has(it) and heading.progress(it.colony) <= here }
  claim if result.after is some(it) { landmarks.has(it) and heading.progress(it.colony) > here }

  // A side that has a landmark gets a neighbor, and no landmark there is nearer.
  claim every other in landmarks {
    there = heading.progress(other.colony)
    if there <= here {
      result.before is some(it) and there <= heading.progress(it.colony)
    } else {
      result.after is some(it) and there >= heading.progress(it.colony)
    }
  }

  passed = landmarks.filter(it => heading.progress(it.colony) <= heading.progress(colony))
  ahead = landmarks.filter(it => heading.progress(it.colony) > heading.progress(colony))
  Stop {
    colony,
    before: passed.max_by(it => heading.progress(it.colony)),
    after: ahead.min_by(it => heading.progress(it.colony)),
  }
}
