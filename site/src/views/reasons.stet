// Puts the evidence for a pair into words.
import ../rules/board { Board }
import ../rules/doubts
import ../rules/evidence { Evidence }
import ../rules/length { Width, in_centimeters, in_meters }
import ../rules/pairing { Candidate, Link }
import ../rules/tolerances
import ../rules/tracks { Placed }

// Tags can repeat, so a row's name includes its distance, as that's written in its list.
pub fn name(placed: Placed) -> Text {
  kind = if placed.spot.side == :register { "colony" } else { "sighting" }
  "{kind} {placed.coral.tag} at {in_meters(placed.coral.distance)}"
}

// A row's distance as it's written, and where that lands if it's a sighting on a lined-up tape.
pub fn distance(laid: Board, placed: Placed) -> Text {
  written = in_meters(placed.coral.distance)
  if placed.spot.side == :register or not laid.tracks.tape.is_lined_up() { return written }
  "{written} (lined up at {in_meters(placed.position)})"
}

pub fn digits(weighed: Evidence) -> Text {
  tags = weighed.tags
  if tags.count(:hidden) == tags.digits.size { return "None legible" }
  if tags.dashes_differ { return "Agree only without the dashes" }
  var text = "{tags.count(:agrees)} of {tags.digits.size} agree"
  if tags.count(:hidden) > 0 { text += ", {tags.count(:hidden)} hidden" }
  if tags.count(:stray_zero) > 0 { text += ", {tags.count(:stray_zero)} perhaps dropped" }
  if tags.count(:differs) > 0 { text += ", {tags.count(:differs)} different" }
  text
}

pub fn position(weighed: Evidence) -> Text {
  if weighed.gap == 0 { "Same spot" } else { "{in_meters(weighed.gap)} apart" }
}

pub fn size(weighed: Evidence) -> Text {
  match (weighed.old_width, weighed.new_width) {
    (some(before), some(now)) => growth(before, now)
    (some(_), none) => "Wasn't measured today"
    (none, some(_)) => "Wasn't measured last year"
    (none, none) => "Wasn't measured either year"
  }
}

fn growth(before: Width, now: Width) -> Text {
  if before == now { return "Still {in_centimeters(now)}" }
  percent = (100.0 * F64((now - before).abs()) / F64(before)).to_fixed(0)
  sign = if now > before { "+" } else { "−" }
  "{in_centimeters(before)} → {in_centimeters(now)} ({sign}{percent}%)"
}

// Candidates with equal scores share a rank.
pub fn rank(candidate: Candidate, among: [Candidate]) -> Text {
  place = 1 + among.count(other => other.score > candidate.score)
  is_tied = among.count(other => other.score == candidate.score) > 1
  if is_tied { "Tied #{place}" } else { "#{place}" }
}

pub fn hold(laid: Board, candidate: Candidate) -> Text {
  link = candidate.link
  match doubts.hold_on(laid, candidate) {
    :behind(other) => "It's a worse fit than {rival(laid, link, other)}."
    :behind_by_size(other) =>
      "It scores lower than {rival(laid, link, other)}, but only because its size wasn't measured."
    :tied(other) => "It's exactly as good a fit as {rival(laid, link, other)}."
    :narrowly_ahead(other) => "It's only just ahead of {rival(laid, link, other)}."
    :read_elsewhere(other) =>
      "It scores higher, but every digit agrees for {rival(laid, link, other)}."
    :ahead_by_size(other) =>
      "It scores higher than {rival(laid, link, other)}, which wasn't measured and may fit as well."
    :ahead_by_zeros(other) =>
      "It scores higher than {rival(laid, link, other)}, but mostly for how its zeros are written."
    :weak(:wrong_dash) => "The dashes are in different places, which counts as one wrong digit."
    :weak(:wrong_digit) => "One digit is different. Could it have been misread?"
    :weak(:stray_zero) => "One tag has a zero where the other has a dash. Could they be the same?"
    :weak(:few_digits) => "Too little of the tag is legible to be sure."
    :weak(:out_of_place) =>
      "It's more than {in_meters(tolerances.tape_slack)} out of place. Could it have moved?"
    :weak(:odd_size) => "That's an unusual change in size for one year."
    :reopened => "You reopened this pair, so it waits for you."
    :rival_gone => "It had a close rival, which is now paired or ruled out."
    :no_tape_length => "It only waits for the tape's length, since its place rests on a guess."
  }
}

fn rival(laid: Board, link: Link, other: Link) -> Text {
  proved require laid.tracks.has_ends(other)

  (colony, sighting) = laid.tracks.ends(other)
  name(if other.colony == link.colony { sighting } else { colony })
}
