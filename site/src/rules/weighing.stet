// Weighs the sightings against the colonies, to find the candidates.
must not panic

import ./evidence { Evidence }
import ./pairing { Candidate, Link }
import ./tag
import ./tolerances
import ./tracks { Placed, Tracks }

pub fn weigh(colony: Placed, sighting: Placed) -> Candidate {
  claim result.link == Link { colony: colony.spot.index, sighting: sighting.spot.index }

  // The gap is measured along one tape, so the switch reaches the matching too.
  claim result.evidence.gap == (sighting.position - colony.position).abs()

  // Neither row's width stands in for the other's.
  claim result.evidence.old_width == colony.coral.width
  claim result.evidence.new_width == sighting.coral.width

  Candidate(
    Link { colony: colony.spot.index, sighting: sighting.spot.index },
    Evidence {
      tags: tag.compare(colony.coral.tag, sighting.coral.tag),
      gap: (colony.position - sighting.position).abs(),
      old_width: colony.coral.width,
      new_width: sighting.coral.width,
    },
  )
}

// Whether `found` has every pair of rows that could be one colony, and nothing else.
pub spec fn has_candidates(tracks: Tracks, found: [Candidate]) -> Bool {
  (colonies, sightings) = (tracks.placed(:register), tracks.placed(:slate))
  is_complete = every colony in colonies {
    every sighting in sightings {
      if weigh(colony, sighting).evidence.is_possible() { found.has(weigh(colony, sighting)) }
    }
  }

  is_complete and every it in found { is_candidate(tracks, it) }
}

spec fn is_candidate(tracks: Tracks, it: Candidate) -> Bool {
  tracks.has_ends(it.link)
    and it.evidence.is_possible()
    and it == weigh(tracks.ends(it.link).0, tracks.ends(it.link).1)
}

// Every pair of rows that could be one colony.
pub fn candidates(tracks: Tracks) -> List<Candidate> {
  claim has_candidates(tracks, result)

  sightings = tracks.placed(:slate)
  fingerprints = sightings.map(it => tag.fingerprint(it.coral.tag))
  var found = List<Candidate>()
  for colony in tracks.placed(:register) {
    // Without the steps in these loops, the claim needs a long search.
    invariant every it in found { is_candidate(tracks, it) }

    spec earlier = found
    fingerprint = tag.fingerprint(colony.coral.tag)
    for at, sighting in sightings {
      invariant every it in found { is_candidate(tracks, it) }
      invariant every it in earlier { found.has(it) }
      invariant every it in sightings[..at] {
        if weigh(colony, it).evidence.is_possible() { found.has(weigh(colony, it)) }
      }

      // Most pairs are out of reach, where only a whole tag is worth weighing.
      is_far = (colony.position - sighting.position).abs() > tolerances.reach
      if is_far and fingerprints[at] != fingerprint {
        prove not weigh(colony, sighting).evidence.is_possible()
        continue
      }

      candidate = weigh(colony, sighting)
      if candidate.evidence.is_possible() { found.push(candidate) }
    }
  }

  found
}

// The harm to avoid is a disputable pair that's passed off as a match. It has a digit against it,
// or another row that could be its partner and fits as well. This looks at the rows themselves, so
// it would see a rival that was left off the list of candidates.
pub spec fn is_disputable(tracks: Tracks, link: Link) -> Bool {
  (colony, sighting) = tracks.ends(link)
  joined = weigh(colony, sighting).evidence
  joined.tags.digits.has(:differs)
    or any other in tracks.placed(:register) {
      other != colony and is_as_good(weigh(other, sighting).evidence, joined)
    }
    or any other in tracks.placed(:slate) {
      other != sighting and is_as_good(weigh(colony, other).evidence, joined)
    }
}

spec fn is_as_good(rival: Evidence, joined: Evidence) -> Bool {
  rival.is_possible() and rival.score() >= joined.score()
}

// Any row that fits as well would be among the candidates, where it would be a rival.
pub proof fn clear_is_beyond_dispute(tracks: Tracks, found: [Candidate], joined: Candidate) {
  require has_candidates(tracks, found), found.has(joined), joined.is_clear(found)
  claim not is_disputable(tracks, joined.link)

  (colony, sighting) = tracks.ends(joined.link)
  prove tracks.placed(:slate).has(sighting)
  prove not joined.evidence.tags.digits.has(:differs)
  prove every other in tracks.placed(:register) {
    if other != colony {
      not is_as_good(weigh(other, sighting).evidence, joined.evidence)
    }
  } by {
    prove if weigh(other, sighting).evidence.is_possible() {
      not joined.is_rivaled_by(weigh(other, sighting))
    }
  }

  prove every other in tracks.placed(:slate) {
    if other != sighting {
      not is_as_good(weigh(colony, other).evidence, joined.evidence)
    }
  } by {
    prove if weigh(colony, other).evidence.is_possible() { found.has(weigh(colony, other)) }
    prove if weigh(colony, other).evidence.is_possible() {
      not joined.is_rivaled_by(weigh(colony, other))
    }
  }
}
