// The two tracks with their candidates, her decisions and the pairs. A Board is worked out afresh
// from the survey at each change.
must not panic

import ./anchors
import ./pairing { Candidate, Link, Pairing }
import ./rows
import ./spots { Spot }
import ./survey { Survey }
import ./tape_length
import ./tracks { Tracks }
import ./weighing

pub type Board {
  pub readonly tracks: Tracks,
  pub readonly candidates: List<Candidate>,
  pub readonly pairing: Pairing,
  pub readonly confirmed: List<Link>,
  pub readonly reopened: List<Link>,
  pub readonly ruled_out: List<Link>,
}
  // An unreadable row is never offered or paired.
  claim every it in @candidates { @tracks.has_ends(it.link) }
  claim every link in @pairing.links { @tracks.has_ends(link) }

pub spec fn Board.may_join(self, link: Link) -> Bool {
  @candidates.any(it => it.link == link and it.is_clear(@candidates))
    and not (@reopened.has(link) or @ruled_out.has(link) or @tracks.tape.needs_length())
}

pub fn Board.link_at(self, spot: Spot) -> Link? {
  @pairing.links.first_where(link => spot.is_in(link))
}

// How many matches would be clear if she had decided nothing, and the tape's length were sure.
pub fn Board.clear_count(self) -> Size { pairing.count_clear(@candidates) }

pub fn reconcile(entered: Survey) -> Board {
  // Whatever has been decided or undone, and whichever way the tape runs.
  claim rows.are_as_written(result.tracks.register, entered.register)
  claim rows.are_as_written(result.tracks.slate, entered.slate)

  // The tape is as she set it.
  claim result.tracks.tape.is_reversed == entered.is_reversed
  claim if entered.tape_length is some(given) { result.tracks.tape.length == given }
  claim result.tracks.tape.anchors
    == if entered.lines_up {
      anchors.find(result.tracks.register, result.tracks.slate, entered.is_reversed)
    } else {
      []
    }

  // No candidate is left out, and each decision reaches just the rows that it was made about.
  claim weighing.has_candidates(result.tracks, result.candidates)
  claim result.tracks.has_decided(result.confirmed, entered.decisions, :confirmed)
  claim result.tracks.has_decided(result.reopened, entered.decisions, :reopened)
  claim result.tracks.has_decided(result.ruled_out, entered.decisions, :ruled_out)

  // A pair is either hers, or a clear match that she hasn't undone or ruled out.
  claim every link in result.pairing.links { result.confirmed.has(link) or result.may_join(link) }

  // Every such match is paired, unless she has confirmed another use of one of its rows.
  claim every link: Link {
    if result.may_join(link) {
      result.pairing.links.has(link) or result.confirmed.any(other => other.shares_row(link))
    }
  }

  // Whatever she confirms is paired.
  claim if survey.are_consistent(entered.decisions) {
    every link in result.confirmed { result.pairing.links.has(link) }
  }

  // Equally good candidates wait for her.
  claim every link in result.pairing.links {
    result.tracks.decision(link, :confirmed).is_among(entered.decisions)
      or not weighing.is_disputable(result.tracks, link)
  }

  // On a reversed tape, only her own pairs stand until she or the tags have given its length,
  // or it's lined up.
  spec colonies = rows.corals_in(result.tracks.register)
  spec sightings = rows.corals_in(result.tracks.slate)
  spec lacks_length = entered.tape_length is none
    and tape_length.from_tags(colonies, sightings) is none
    and result.tracks.tape.anchors.size < 3
  claim result.tracks.tape.needs_length() == (entered.is_reversed and lacks_length)
  claim if entered.is_reversed and lacks_length {
    every link in result.pairing.links { result.confirmed.has(link) }
  }

  tracks = Tracks(entered)
  candidates = weighing.candidates(tracks)
  confirmed = tracks.decided(entered.decisions, :confirmed)
  reopened = tracks.decided(entered.decisions, :reopened)
  ruled_out = tracks.decided(entered.decisions, :ruled_out)
  joinable: [Candidate] = if tracks.tape.needs_length() { [] } else { candidates }
  pairs = pairing.pair_up(joinable, confirmed, reopened + ruled_out)
  prove every it in candidates {
    if it.is_clear(candidates) { not weighing.is_disputable(tracks, it.link) }
  } by {
    weighing.clear_is_beyond_dispute(tracks, candidates, it)
  }

  Board { tracks, candidates, pairing: pairs, confirmed, reopened, ruled_out }
}

pub proof fn decisions_settle_no_other_doubt(entered: Survey, laid: Board, undecided: Board) {
  require reconcile(entered) returns _, laid == reconcile(entered)
  require reconcile(Survey { ..entered, decisions: [] }) returns _
  require undecided == reconcile(Survey { ..entered, decisions: [] })

  // They change no anchor, place or candidate, and every pair but hers would join without them.
  claim laid.tracks == undecided.tracks and laid.candidates == undecided.candidates
  claim every link in laid.pairing.links {
    laid.confirmed.has(link) or undecided.pairing.links.has(link)
  }
}

pub proof fn anchors_land_on_their_colonies(entered: Survey, tracks: Tracks, it: anchors.Anchor) {
  require reconcile(entered) returns _, tracks == reconcile(entered).tracks
  require tracks.tape.is_lined_up(), tracks.tape.anchors.has(it)
  claim tracks.has_ends(it.link)
  claim tracks.ends(it.link).1.position == tracks.ends(it.link).0.position
  claim tracks.tape.mark_of(tracks.ends(it.link).0.position)
    == tracks.ends(it.link).1.coral.distance
}
