// The two lists' rows, each at its place along last year's tape. Nothing is paired yet.
must not panic

import ./anchors
import ./pairing { Link }
import ./rows { Coral, Row }
import ./spots { Spot }
import ./survey { Decision, Side, Survey, Verdict }
import ./tape { Position, Tape }
import ./tape_length

// A readable row, with its `position` on last year's tape.
pub data Placed { spot: Spot, coral: Coral, position: Position }

pub type Tracks {
  pub readonly register: List<Row>,
  pub readonly slate: List<Row>,
  pub readonly tape: Tape,
}
  claim rows.have_own_ids(@register) and rows.have_own_ids(@slate)

pub fn Tracks.new(entered: Survey) -> Tracks {
  (register, slate) = (rows.read_rows(entered.register), rows.read_rows(entered.slate))
  today = if entered.tape_length is some(length) {
    Tape(length, entered.is_reversed)
  } else {
    tape_length.guess(rows.corals_in(register), rows.corals_in(slate), entered.is_reversed)
  }

  Tracks { register, slate, tape: today }.switched(entered.is_reversed, entered.lines_up)
}

// The same rows, with the two switches set this way.
pub fn Tracks.switched(self, is_reversed: Bool, lines_up: Bool) -> Tracks {
  found = if lines_up { anchors.find(@register, @slate, is_reversed) } else { [] }
  Tracks { ..self, tape: @tape.switched(is_reversed, found) }
}

pub fn Tracks.rows(self, side: Side) -> [Row] {
  if side == :register { @register } else { @slate }
}

pub fn Tracks.spots(self, side: Side) -> List<Spot> {
  List.filled_by(@rows(side).size, index => Spot { side, index })
}

pub fn Tracks.is_readable(self, spot: Spot) -> Bool {
  spot.index < @rows(spot.side).size and @rows(spot.side)[spot.index].reading is :coral(_)
}

// Whether `placed` is what its row says. Only a sighting moves, and only on a tape that's reversed
// or lined up.
pub spec fn Tracks.holds(self, placed: Placed) -> Bool {
  (side, index, written) = (placed.spot.side, placed.spot.index, placed.coral.distance)
  is_mirrored = side == :slate and @tape.is_reversed
  index < @rows(side).size
    and @rows(side)[index].reading == :coral(placed.coral)
    and if side == :slate and @tape.is_lined_up() {
      placed.position == @tape.place_of(written)
    } else {
      placed.position == if is_mirrored { @tape.length - written } else { written }
    }
}

// It's none for a row that's unreadable, or that isn't there.
pub fn Tracks.place(self, spot: Spot) -> Placed? {
  claim (result is not none) == @is_readable(spot)
  claim if result is some(it) { it.spot == spot and @holds(it) }

  coral = try @rows(spot.side).get(spot.index)?.coral()
  position = if spot.side == :slate { @tape.place_of(coral.distance) } else { coral.distance }
  Placed { spot, coral, position }
}

pub fn Tracks.placed(self, side: Side) -> List<Placed> {
  // No readable row is left off its track.
  claim every index in 0..@rows(side).size {
    if @rows(side)[index].reading is :coral(coral) {
      result.any(it => it.spot == Spot { side, index } and it.coral == coral)
    }
  }

  // Each is there once, in its list's order, and at the place that its row gives.
  claim every it in result { it.spot.side == side and @holds(it) }
  claim every later in 0..result.size {
    every earlier in 0..later { result[earlier].spot.index < result[later].spot.index }
  }

  var placed = List<Placed>()
  for index in 0..@rows(side).size {
    if @place(Spot { side, index }) is some(found) { placed.push(found) }
  }

  placed
}

// A track in its order along last year's tape. Lining up can bring two sightings to the same
// millimeter, so this goes by their places without it.
pub fn Tracks.in_order(self, side: Side) -> List<Placed> {
  claim is_permutation(result, @placed(side))

  @placed(side).sorted_by(it => {
    if side == :slate { @tape.convert(it.coral.distance) } else { it.coral.distance }
  })
}

pub fn Tracks.is_anchor(self, spot: Spot) -> Bool {
  @tape.is_lined_up() and @tape.anchors.any(it => spot.is_in(it.link))
}

pub fn Tracks.has_ends(self, link: Link) -> Bool {
  @is_readable(Spot { side: :register, index: link.colony })
    and @is_readable(Spot { side: :slate, index: link.sighting })
}

// Returns the colony and then the sighting.
pub fn Tracks.ends(self, link: Link) -> (Placed, Placed) {
  proved require @has_ends(link)
  claim result.0.spot == Spot { side: :register, index: link.colony } and @holds(result.0)
  claim result.1.spot == Spot { side: :slate, index: link.sighting } and @holds(result.1)

  colony = @place(Spot { side: :register, index: link.colony })
  sighting = @place(Spot { side: :slate, index: link.sighting })
  (colony else panic("a linked row is readable"), sighting else panic("a linked row is readable"))
}

// Whether `links` are just the pairs of readable rows on which she has given this verdict.
pub spec fn Tracks.has_decided(
  self,
  links: [Link],
  decisions: [Decision],
  verdict: Verdict,
) -> Bool {
  is_complete = every link: Link {
    if @has_ends(link) and @decision(link, verdict).is_among(decisions) { links.has(link) }
  }

  is_complete and every link in links {
    @has_ends(link) and @decision(link, verdict).is_among(decisions)
  }
}

// A decision about a row that's been edited away lies dormant until the row comes back.
pub fn Tracks.decided(self, decisions: [Decision], verdict: Verdict) -> List<Link> {
  claim @has_decided(result, decisions, verdict)

  decisions.filter(decision => decision.verdict == verdict).filter_map(decision => Link {
    colony: try @register.find_where(row => row.id == decision.colony and row.reading is :coral(_)),
    sighting: try @slate.find_where(
      row => row.id == decision.sighting and row.reading is :coral(_)
    ),
  })
}

pub fn Tracks.decision(self, link: Link, verdict: Verdict) -> Decision {
  proved require @has_ends(link)

  // It names just the link's rows, even if others say the same.
  claim every index, row in @register { (row.id == result.colony) == (index == link.colony) }
  claim every index, row in @slate { (row.id == result.sighting) == (index == link.sighting) }
  claim result.verdict == verdict

  Decision { colony: @register[link.colony].id, sighting: @slate[link.sighting].id, verdict }
}
