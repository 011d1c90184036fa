// What's left for the ecologist to decide, and how each row stands meanwhile.
import ./board { Board }
import ./evidence { Weakness }
import ./pairing { Candidate, Link }
import ./spots { Spot }
import ./survey { Side }
import ./tolerances
import ./tracks { Placed }

// The candidates that are still open to a row, best first.
pub fn ranked(laid: Board, spot: Spot) -> List<Candidate> {
  claim is_permutation(result, laid.candidates.filter(it => is_open(laid, spot, it.link)))
  claim every at in 1..result.size { result[at - 1].score >= result[at].score }

  // A candidate is offered for as long as both its rows are free and she hasn't ruled it out.
  claim every it in laid.candidates {
    own = if spot.side == :register { it.link.colony } else { it.link.sighting }
    result.has(it) == (own == spot.index and is_waiting(laid, it.link))
  }

  laid.candidates.filter(it => is_open(laid, spot, it.link)).sorted_by(it => -it.score)
}

spec fn is_waiting(laid: Board, link: Link) -> Bool {
  not laid.ruled_out.has(link) and every taken in laid.pairing.links {
    taken.colony != link.colony and taken.sighting != link.sighting
  }
}

fn is_open(laid: Board, spot: Spot, link: Link) -> Bool { spot.is_in(link) and is_free(laid, link) }

fn is_free(laid: Board, link: Link) -> Bool {
  not laid.ruled_out.has(link) and not laid.pairing.links.any(taken => taken.shares_row(link))
}

pub fn open_links(laid: Board) -> List<Link> {
  laid.candidates.map(it => it.link).filter(link => is_free(laid, link))
}

// The other list's unpaired rows that aren't among a row's candidates, nearest first.
pub fn not_offered(laid: Board, subject: Placed) -> List<Placed> {
  offered = ranked(laid, subject.spot).map(it => subject.spot.across(it.link))
  others = laid.tracks.placed(if subject.spot.side == :slate { :register } else { :slate })
  free = others.filter(it => laid.link_at(it.spot) is none and not offered.has(it.spot))
  free.sorted_by(it => (it.position - subject.position).abs())
}

// The sightings that wait for a decision, in their order along last year's tape.
pub fn queue(laid: Board) -> List<Placed> {
  // No doubt is left off it.
  claim every it in laid.candidates {
    if is_waiting(laid, it.link) {
      result.any(seen => seen.spot == Spot { side: :slate, index: it.link.sighting })
    }
  }

  laid.tracks.in_order(:slate).filter(it => standing(laid, it.spot) == :doubtful)
}

pub type Status = paired | unpaired | unreadable

pub table Standing | status: Status | label: Str {
  clear            | :paired        | "Clear match"
  chosen           | :paired        | "Paired by you"
  doubtful         | :unpaired      | "Waiting for your call"
  missing          | :unpaired      | "Not seen today"
  extra            | :unpaired      | "No colony left that fits"
  unreadable       | :unreadable    | "Unreadable"
}

pub fn standing(laid: Board, spot: Spot) -> Standing {
  spec is_readable = laid.tracks.place(spot) is not none
  claim (result.status == :unreadable) == not is_readable
  claim (result.status == :paired) == (is_readable and laid.pairing.links.any(it => spot.is_in(it)))

  // No row is given up as missing or extra while it has a candidate, and none waits without one.
  claim (result == :doubtful)
    == any it in laid.candidates { spot.is_in(it.link) and is_waiting(laid, it.link) }

  if laid.tracks.place(spot) is none { return :unreadable }
  if laid.link_at(spot) is some(link) {
    return if laid.confirmed.has(link) { :chosen } else { :clear }
  }

  if laid.candidates.any(it => is_open(laid, spot, it.link)) { return :doubtful }
  if spot.side == :register { :missing } else { :extra }
}

pub fn count(laid: Board, side: Side, wanted: Standing) -> Size {
  laid.tracks.spots(side).count(spot => standing(laid, spot) == wanted)
}

// Why an open candidate hasn't joined by itself. Each Link is that of its best open rival.
pub type Hold =
  | behind(Link)
  | behind_by_size(Link)
  | tied(Link)
  | narrowly_ahead(Link)
  | read_elsewhere(Link)
  | ahead_by_size(Link)
  | ahead_by_zeros(Link)
  | weak(Weakness)
  | reopened
  | rival_gone
  | no_tape_length

pub fn hold_on(laid: Board, candidate: Candidate) -> Hold {
  rivals = laid.candidates.filter(it => candidate.is_rivaled_by(it) and is_free(laid, it.link))
  if rivals.max_by(it => it.score) is some(rival) {
    if rival.score == candidate.score { return :tied(rival.link) }
    if rival.score > candidate.score + rival.evidence.head_start_on(candidate.evidence) {
      return :behind(rival.link)
    }

    if rival.score > candidate.score { return :behind_by_size(rival.link) }
    if rival.score > candidate.score - tolerances.clear_lead { return :narrowly_ahead(rival.link) }
    if rival.evidence.tags.is_exact() { return :read_elsewhere(rival.link) }
    if candidate.evidence.head_start_on(rival.evidence) > 0 { return :ahead_by_size(rival.link) }
    return :ahead_by_zeros(rival.link)
  }

  if candidate.evidence.weakness() is some(weakness) { return :weak(weakness) }
  if laid.reopened.has(candidate.link) { return :reopened }
  if candidate.is_clear(laid.candidates) { :no_tape_length } else { :rival_gone }
}
