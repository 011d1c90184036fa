// The two lists laid side by side. A Board is worked out afresh from the survey at each change.
must not panic

import ./anchors { Anchors }
import ./evidence { Evidence }
import ./pairing { Candidate, Link, Pairing }
import ./rows { Coral, Row }
import ./survey { Decision, Side, Survey, Verdict }
import ./tag
import ./tape { Position, Tape }

// One row of either list.
pub data Spot { side: Side, index: Size }

pub fn Spot.is_in(self, link: Link) -> Bool {
  @index == if @side == :register { link.colony } else { link.sighting }
}

// The row at the other end of one of its links.
pub fn Spot.across(self, link: Link) -> Spot {
  if @side == :register {
    Spot { side: :slate, index: link.sighting }
  } else {
    Spot { side: :register, index: link.colony }
  }
}

// `other` is a row of the other list.
pub fn Spot.link_to(self, other: Spot) -> Link {
  (colony, sighting) = if @side == :register {
    (@index, other.index)
  } else {
    (other.index, @index)
  }

  Link { colony, sighting }
}

// A readable row, with its `position` on last year's tape.
pub data Placed { spot: Spot, coral: Coral, position: Position }

pub type Tracks {
  pub readonly register: List<Row>,
  pub readonly slate: List<Row>,
  pub readonly tape: Tape,
}
  claim rows.have_own_ids(@register) and rows.have_own_ids(@slate)

pub fn Tracks.rows(self, side: Side) -> [Row] {
  if side == :register { @register } else { @slate }
}

pub fn Tracks.spots(self, side: Side) -> List<Spot> {
  List.filled_by(@rows(side).size, index => Spot { side, index })
}

pub fn Tracks.is_readable(self, spot: Spot) -> Bool {
  spot.index < @rows(spot.side).size and @rows(spot.side)[spot.index].reading is :coral(_)
}

// Whether `placed` is what its row says. Only a sighting moves, and only on a tape that's reversed
// or lined up.
pub spec fn Tracks.holds(self, placed: Placed) -> Bool {
  (side, index, written) = (placed.spot.side, placed.spot.index, placed.coral.distance)
  is_mirrored = side == :slate and @tape.is_reversed
  index < @rows(side).size
    and @rows(side)[index].reading == :coral(placed.coral)
    and if side == :slate and @tape.is_lined_up() {
      placed.position == @tape.place_of(written)
    } else {
      placed.position == if is_mirrored { @tape.length - written } else { written }
    }
}

// It's none for a row that's unreadable, or that isn't there.
pub fn Tracks.place(self, spot: Spot) -> Placed? {
  claim (result is not none) == @is_readable(spot)
  claim if result is some(it) { it.spot == spot and @holds(it) }

  coral = try @rows(spot.side).get(spot.index)?.coral()
  position = if spot.side == :slate { @tape.place_of(coral.distance) } else { coral.distance }
  Placed { spot, coral, position }
}

pub fn Tracks.placed(self, side: Side) -> List<Placed> {
  // No readable row is left off its track.
  claim every index in 0..@rows(side).size {
    if @rows(side)[index].reading is :coral(coral) {
      result.any(it => it.spot == Spot { side, index } and it.coral == coral)
    }
  }

  // Each is there once, in its list's order, and at the place that its row gives.
  claim every it in result { it.spot.side == side and @holds(it) }
  claim every later in 0..result.size {
    every earlier in 0..later { result[earlier].spot.index < result[later].spot.index }
  }

  var placed = List<Placed>()
  for index in 0..@rows(side).size {
    if @place(Spot { side, index }) is some(found) { placed.push(found) }
  }

  placed
}

// A track in its order along last year's tape. Lining up can bring two sightings to the same
// millimeter, so this goes by their places without it.
pub fn Tracks.in_order(self, side: Side) -> List<Placed> {
  claim is_permutation(result, @placed(side))

  @placed(side).sorted_by(it => {
    if side == :slate { @tape.convert(it.coral.distance) } else { it.coral.distance }
  })
}

pub fn Tracks.is_anchor(self, spot: Spot) -> Bool {
  @tape.is_lined_up() and @tape.anchors.all.any(it => spot.is_in(it.link))
}

pub fn Tracks.has_ends(self, link: Link) -> Bool {
  @is_readable(Spot { side: :register, index: link.colony })
    and @is_readable(Spot { side: :slate, index: link.sighting })
}

// Returns the colony and then the sighting.
pub fn Tracks.ends(self, link: Link) -> (Placed, Placed) {
  proved require @has_ends(link)
  claim result.0.spot == Spot { side: :register, index: link.colony } and @holds(result.0)
  claim result.1.spot == Spot { side: :slate, index: link.sighting } and @holds(result.1)

  colony = @place(Spot { side: :register, index: link.colony })
  sighting = @place(Spot { side: :slate, index: link.sighting })
  (colony else panic("a linked row is readable"), sighting else panic("a linked row is readable"))
}

pub fn weigh(colony: Placed, sighting: Placed) -> Candidate {
  claim result.link == Link { colony: colony.spot.index, sighting: sighting.spot.index }

  // The gap is measured along one tape, so the switch reaches the matching too.
  claim result.evidence.gap == (sighting.position - colony.position).abs()

  // Neither row's width stands in for the other's.
  claim result.evidence.old_width == colony.coral.width
  claim result.evidence.new_width == sighting.coral.width

  Candidate(
    Link { colony: colony.spot.index, sighting: sighting.spot.index },
    Evidence {
      tags: tag.compare(colony.coral.tag, sighting.coral.tag),
      gap: (colony.position - sighting.position).abs(),
      old_width: colony.coral.width,
      new_width: sighting.coral.width,
    },
  )
}

// Whether `found` has every pair of rows that could be one colony, and nothing else.
pub spec fn Tracks.has_candidates(self, found: [Candidate]) -> Bool {
  (colonies, sightings) = (@placed(:register), @placed(:slate))
  is_complete = every colony in colonies {
    every sighting in sightings {
      if weigh(colony, sighting).evidence.is_possible() { found.has(weigh(colony, sighting)) }
    }
  }

  is_complete and every it in found { @is_candidate(it) }
}

spec fn Tracks.is_candidate(self, it: Candidate) -> Bool {
  @has_ends(it.link)
    and it.evidence.is_possible()
    and it == weigh(@ends(it.link).0, @ends(it.link).1)
}

fn Tracks.candidates(self) -> List<Candidate> {
  claim @has_candidates(result)

  sightings = @placed(:slate)
  fingerprints = sightings.map(it => tag.fingerprint(it.coral.tag))
  var found = List<Candidate>()
  for colony in @placed(:register) {
    // Without the steps in these loops, the claim needs a long search.
    invariant every it in found { @is_candidate(it) }

    spec earlier = found
    fingerprint = tag.fingerprint(colony.coral.tag)
    for at, sighting in sightings {
      invariant every it in found { @is_candidate(it) }
      invariant every it in earlier { found.has(it) }
      invariant every it in sightings[..at] {
        if weigh(colony, it).evidence.is_possible() { found.has(weigh(colony, it)) }
      }

      // Most pairs are out of reach, where only a whole tag is worth weighing.
      is_far = (colony.position - sighting.position).abs() > evidence.reach
      if is_far and fingerprints[at] != fingerprint {
        prove not weigh(colony, sighting).evidence.is_possible()
        continue
      }

      candidate = weigh(colony, sighting)
      if candidate.evidence.is_possible() { found.push(candidate) }
    }
  }

  found
}

// Whether `links` are just the pairs of readable rows on which she has given this verdict.
pub spec fn Tracks.has_decided(
  self,
  links: [Link],
  decisions: [Decision],
  verdict: Verdict,
) -> Bool {
  is_complete = every link: Link {
    if @has_ends(link) and @decision(link, verdict).is_among(decisions) { links.has(link) }
  }

  is_complete and every link in links {
    @has_ends(link) and @decision(link, verdict).is_among(decisions)
  }
}

// A decision about a row that's been edited away lies dormant until the row comes back.
fn Tracks.decided(self, decisions: [Decision], verdict: Verdict) -> List<Link> {
  claim @has_decided(result, decisions, verdict)

  decisions.filter(decision => decision.verdict == verdict).filter_map(decision => Link {
    colony: try @register.find_where(row => row.id == decision.colony and row.reading is :coral(_)),
    sighting: try @slate.find_where(
      row => row.id == decision.sighting and row.reading is :coral(_)
    ),
  })
}

pub fn Tracks.decision(self, link: Link, verdict: Verdict) -> Decision {
  proved require @has_ends(link)

  // It names just the link's rows, even if others say the same.
  claim every index, row in @register { (row.id == result.colony) == (index == link.colony) }
  claim every index, row in @slate { (row.id == result.sighting) == (index == link.sighting) }
  claim result.verdict == verdict

  Decision { colony: @register[link.colony].id, sighting: @slate[link.sighting].id, verdict }
}

pub type Board {
  pub readonly tracks: Tracks,
  pub readonly candidates: List<Candidate>,
  pub readonly pairing: Pairing,
  pub readonly confirmed: List<Link>,
  pub readonly reopened: List<Link>,
  pub readonly ruled_out: List<Link>,
}
  // An unreadable row is never offered or paired.
  claim every it in @candidates { @tracks.has_ends(it.link) }
  claim every link in @pairing.links { @tracks.has_ends(link) }

pub fn reconcile(entered: Survey) -> Board {
  // Whatever has been decided or undone, and whichever way the tape runs.
  claim rows.are_as_written(result.tracks.register, entered.register)
  claim rows.are_as_written(result.tracks.slate, entered.slate)

  // The tape is as she set it.
  claim result.tracks.tape.is_reversed == entered.is_reversed
  claim if entered.tape_length is some(given) { result.tracks.tape.length == given }
  claim result.tracks.tape.anchors
    == if entered.lines_up {
      anchors.find(result.tracks.register, result.tracks.slate, entered.is_reversed)
    } else {
      Anchors()
    }

  // No candidate is left out, and each decision reaches just the rows that it was made about.
  claim result.tracks.has_candidates(result.candidates)
  claim result.tracks.has_decided(result.confirmed, entered.decisions, :confirmed)
  claim result.tracks.has_decided(result.reopened, entered.decisions, :reopened)
  claim result.tracks.has_decided(result.ruled_out, entered.decisions, :ruled_out)

  // A pair is either hers, or a clear match that she hasn't undone or ruled out.
  claim every link in result.pairing.links { result.confirmed.has(link) or result.may_join(link) }

  // Every such match is paired, unless she has confirmed another use of one of its rows.
  claim every link: Link {
    if result.may_join(link) {
      result.pairing.links.has(link) or result.confirmed.any(other => other.shares_row(link))
    }
  }

  // Whatever she confirms is paired.
  claim if survey.are_consistent(entered.decisions) {
    every link in result.confirmed { result.pairing.links.has(link) }
  }

  // Equally good candidates wait for her.
  claim every link in result.pairing.links {
    result.tracks.decision(link, :confirmed).is_among(entered.decisions)
      or not result.tracks.is_guess(link)
  }

  // On a reversed tape, only her own pairs stand until she or the tags have given its length,
  // or it's lined up.
  spec colonies = rows.corals_in(result.tracks.register)
  spec sightings = rows.corals_in(result.tracks.slate)
  spec lacks_length = entered.tape_length is none
    and tape.length_from_tags(colonies, sightings) is none
    and result.tracks.tape.anchors.all.size < 3
  claim result.tracks.tape.is_blind() == (entered.is_reversed and lacks_length)
  claim if entered.is_reversed and lacks_length {
    every link in result.pairing.links { result.confirmed.has(link) }
  }

  tracks = lay_out(entered)
  candidates = tracks.candidates()
  confirmed = tracks.decided(entered.decisions, :confirmed)
  reopened = tracks.decided(entered.decisions, :reopened)
  ruled_out = tracks.decided(entered.decisions, :ruled_out)
  joinable: [Candidate] = if tracks.tape.is_blind() { [] } else { candidates }
  pairs = pairing.pair_up(joinable, confirmed, reopened + ruled_out)
  prove every it in candidates {
    if it.is_clear(candidates) { not tracks.is_guess(it.link) }
  } by {
    clear_is_no_guess(tracks, candidates, it)
  }

  Board { tracks, candidates, pairing: pairs, confirmed, reopened, ruled_out }
}

pub proof fn decisions_settle_no_other_doubt(entered: Survey, laid: Board, undecided: Board) {
  require reconcile(entered) returns _, laid == reconcile(entered)
  require reconcile(Survey { ..entered, decisions: [] }) returns _
  require undecided == reconcile(Survey { ..entered, decisions: [] })

  // They change no anchor, place or candidate, and every pair but hers would join without them.
  claim laid.tracks == undecided.tracks and laid.candidates == undecided.candidates
  claim every link in laid.pairing.links {
    laid.confirmed.has(link) or undecided.pairing.links.has(link)
  }
}

pub proof fn anchors_land_on_their_colonies(entered: Survey, tracks: Tracks, it: anchors.Anchor) {
  require reconcile(entered) returns _, tracks == reconcile(entered).tracks
  require tracks.tape.is_lined_up(), tracks.tape.anchors.all.has(it)
  claim tracks.has_ends(it.link)
  claim tracks.ends(it.link).1.position == tracks.ends(it.link).0.position
  claim tracks.tape.mark_of(tracks.ends(it.link).0.position)
    == tracks.ends(it.link).1.coral.distance
}

pub spec fn Board.may_join(self, link: Link) -> Bool {
  @candidates.any(it => it.link == link and it.is_clear(@candidates))
    and not (@reopened.has(link) or @ruled_out.has(link) or @tracks.tape.is_blind())
}

// A guess has a digit against it, or another row that could be its partner and fits as well. This
// looks at the rows themselves, so it would see a rival that was left off the list of candidates.
pub spec fn Tracks.is_guess(self, link: Link) -> Bool {
  (colony, sighting) = @ends(link)
  joined = weigh(colony, sighting).evidence
  joined.tags.digits.has(:differs)
    or any other in @placed(:register) {
      other != colony and is_as_good(weigh(other, sighting).evidence, joined)
    }
    or any other in @placed(:slate) {
      other != sighting and is_as_good(weigh(colony, other).evidence, joined)
    }
}

spec fn is_as_good(rival: Evidence, joined: Evidence) -> Bool {
  rival.is_possible() and rival.score() >= joined.score()
}

// Any row that fits as well would be among the candidates, where it would be a rival.
proof fn clear_is_no_guess(tracks: Tracks, candidates: [Candidate], joined: Candidate) {
  require tracks.has_candidates(candidates), candidates.has(joined), joined.is_clear(candidates)
  claim not tracks.is_guess(joined.link)

  (colony, sighting) = tracks.ends(joined.link)
  prove tracks.placed(:slate).has(sighting)
  prove not joined.evidence.tags.digits.has(:differs)
  prove every other in tracks.placed(:register) {
    if other != colony {
      not is_as_good(weigh(other, sighting).evidence, joined.evidence)
    }
  } by {
    prove if weigh(other, sighting).evidence.is_possible() {
      not joined.is_rivaled_by(weigh(other, sighting))
    }
  }

  prove every other in tracks.placed(:slate) {
    if other != sighting {
      not is_as_good(weigh(colony, other).evidence, joined.evidence)
    }
  } by {
    prove if weigh(colony, other).evidence.is_possible() { candidates.has(weigh(colony, other)) }
    prove if weigh(colony, other).evidence.is_possible() {
      not joined.is_rivaled_by(weigh(colony, other))
    }
  }
}

fn lay_out(entered: Survey) -> Tracks {
  (register, slate) = (rows.read_rows(entered.register), rows.read_rows(entered.slate))
  today = if entered.tape_length is some(length) {
    Tape { length, is_reversed: entered.is_reversed }
  } else {
    tape.guess(rows.corals_in(register), rows.corals_in(slate), entered.is_reversed)
  }

  Tracks { register, slate, tape: today }.switched(entered.is_reversed, entered.lines_up)
}

// The same rows, with the two switches set this way.
pub fn Tracks.switched(self, is_reversed: Bool, lines_up: Bool) -> Tracks {
  found = if lines_up { anchors.find(@register, @slate, is_reversed) } else { Anchors() }
  Tracks { ..self, tape: Tape { ..@tape, is_reversed, anchors: found } }
}

pub fn Board.link_at(self, spot: Spot) -> Link? {
  @pairing.links.first_where(link => spot.is_in(link))
}

// How many matches would be clear if she had decided nothing, and the tape's length were sure.
pub fn Board.clear_count(self) -> Size { count_clear(@candidates) }

pub fn Tracks.clear_count(self) -> Size { count_clear(@candidates()) }

fn count_clear(candidates: [Candidate]) -> Size { candidates.count(it => it.is_clear(candidates)) }
