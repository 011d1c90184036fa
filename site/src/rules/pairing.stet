// Decides which colonies and sightings are paired.
import ./evidence { Evidence }
import ./tolerances
import ./tolerances { clear_lead }

// A row of the register and a row of the slate, by their indexes.
pub data Link { colony: Size, sighting: Size }

pub fn Link.shares_row(self, other: Link) -> Bool {
  @colony == other.colony or @sighting == other.sighting
}

pub type Candidate {
  pub readonly link: Link,
  pub readonly evidence: Evidence,
  pub readonly score: Int,
}
  claim @score == @evidence.score()

pub fn Candidate.new(link: Link, take evidence: Evidence) -> Candidate {
  Candidate { link, score: evidence.score(), evidence }
}

// Whether `other` wants one of the same rows, and is too good to pass over. A tag that was read in
// full always is, wherever it turned up. One that fits as well can only be beaten on place and
// size, since its digits' points depend on how its zeros are written. One that lacks a width can't
// be beaten on size.
pub fn Candidate.is_rivaled_by(self, other: Candidate) -> Bool {
  if other.link == @link or not other.link.shares_row(@link) { return false }
  needed_lead = clear_lead + @evidence.head_start_on(other.evidence)
  other.score > @score - needed_lead
    or other.evidence.tags.is_exact()
    or (other.evidence.tags.fits_as_well_as(@evidence.tags)
      and other.evidence.measured_points() > @evidence.measured_points() - needed_lead)
}

pub fn Candidate.is_clear(self, candidates: [Candidate]) -> Bool {
  // A good fit that's far ahead of its rivals doesn't wait, unless one of them has the whole tag,
  // or is close on place and size with no wrong digit and no more that are hidden. Size is no part
  // of its lead over a rival that lacks a width.
  claim if @evidence.weakness() is none {
    result == every other in candidates {
      if (other.link.colony == @link.colony) != (other.link.sighting == @link.sighting) {
        tags = other.evidence.tags
        lead_in_digits = @evidence.digit_points() - other.evidence.digit_points()
        lead_in_place = @evidence.position_points() - other.evidence.position_points()
        lead = if other.evidence.has_widths() {
          @score - other.score
        } else {
          lead_in_digits + lead_in_place
        }

        is_worse_tag =
          tags.count(:differs) > 0 or tags.count(:hidden) > @evidence.tags.count(:hidden)
        lead >= clear_lead
          and not tags.is_exact()
          and (is_worse_tag or lead - lead_in_digits >= clear_lead)
      }
    }
  }

  // A pair that's outside the tolerances always waits, even with no rival.
  claim if result {
    @evidence.tags.count(:differs) == 0
      and @evidence.tags.count(:stray_zero) == 0
      and @evidence.tags.count(:hidden) <= 1
      and @evidence.tags.count(:agrees) >= 1
      and @evidence.gap <= tolerances.tape_slack
      and @evidence.is_likely_size()
  }

  // Digits that agree may only be zeros, so having more of them never settles a tie.
  claim if result {
    every other in candidates {
      if other.link != @link and other.link.shares_row(@link) {
        other.evidence.tags.count(:differs) > 0
          or other.evidence.tags.count(:hidden) > @evidence.tags.count(:hidden)
          or other.evidence.gap > @evidence.gap
          or other.evidence.size_points() < @evidence.size_points()
      }
    }
  }

  // Nor does a missing width. A rival that lacks one has a worse tag, or is farther out of place.
  claim if result {
    every other in candidates {
      if other.link != @link and other.link.shares_row(@link) and not other.evidence.has_widths() {
        other.evidence.tags.count(:differs) > 0
          or other.evidence.tags.count(:hidden) > @evidence.tags.count(:hidden)
          or other.evidence.gap > @evidence.gap
      }
    }
  }

  @evidence.weakness() is none and not candidates.any(other => @is_rivaled_by(other))
}

pub fn count_clear(candidates: [Candidate]) -> Size {
  candidates.count(it => it.is_clear(candidates))
}

// No colony has two sightings, and no sighting has two colonies.
pub type Pairing { pub readonly links: List<Link> = [] }
  claim every later in 0..@links.size {
    every earlier in 0..later {
      @links[earlier].colony != @links[later].colony
        and @links[earlier].sighting != @links[later].sighting
    }
  }

// Does nothing if either row is taken.
fn Pairing.join(edit self, link: Link) {
  if not @links.any(other => other.shares_row(link)) { @links.push(link) }
}

// Pairs the links that the ecologist `confirmed`, and then the clear ones that she hasn't
// `withheld`. A rival counts even once it's taken or ruled out, so settling one doubt never
// settles another behind her back.
pub fn pair_up(candidates: [Candidate], confirmed: [Link], withheld: [Link]) -> Pairing {
  // A pair is either her decision, or a clear match that she hasn't undone.
  claim every link in result.links {
    confirmed.has(link)
      or (not withheld.has(link) and any candidate in candidates {
        candidate.link == link and candidate.is_clear(candidates)
      })
  }

  // Whatever she confirms is paired, unless she has confirmed another use of one of its rows.
  claim every link in confirmed {
    result.links.has(link) or confirmed.any(other => other != link and other.shares_row(link))
  }

  // Every clear match joins, unless a decision of hers is in its way.
  claim every candidate in candidates {
    if candidate.is_clear(candidates) and not withheld.has(candidate.link) {
      result.links.has(candidate.link) or confirmed.any(link => link.shares_row(candidate.link))
    }
  }

  var pairing = Pairing {}
  for link in confirmed {
    invariant every joined in pairing.links { confirmed.has(joined) }

    pairing.join(link)
  }

  for candidate in candidates {
    if candidate.is_clear(candidates) and not withheld.has(candidate.link) {
      pairing.join(candidate.link)
    }
  }

  pairing
}
