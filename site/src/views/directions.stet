// Puts the search route into words. Every mark is one on today's tape, which is the one in the
// water.
import ../rules/board { Board }
import ../rules/doubts
import ../rules/length { in_meters }
import ../rules/route { Landmark, Stop }
import ../rules/weighing

pub const less_sure = "Mark less sure: outside the anchors"

pub fn basis(laid: Board) -> Text {
  lined_up = if laid.tracks.tape.is_lined_up() { ", lined up by the tags" } else { "" }
  "by the marks on today's tape{lined_up}"
}

pub fn mark(laid: Board, stop: Stop) -> Text { in_meters(shown_mark(laid, stop)) }

fn shown_mark(laid: Board, stop: Stop) -> Int {
  is_estimate = laid.tracks.tape.is_lined_up()
  if is_estimate { length.to_nearest_tenth(stop.mark) } else { stop.mark }
}

// The distance between two stops' marks, as they're shown.
pub fn span(laid: Board, first: Stop, last: Stop) -> Int {
  (shown_mark(laid, last) - shown_mark(laid, first)).abs()
}

pub fn is_less_sure(laid: Board, stop: Stop) -> Bool {
  laid.tracks.tape.is_outside_anchors(stop.colony.position)
}

pub fn look_for(stop: Stop) -> Text {
  coral = stop.colony.coral
  width = length.how_wide(coral.width)
  if coral.note.is_empty() { width } else { "{width}, {coral.note}" }
}

pub fn before(stop: Stop) -> Text {
  from_landmark(stop, stop.before else return "No paired colony before it", "past")
}

pub fn after(stop: Stop) -> Text {
  from_landmark(stop, stop.after else return "No paired colony after it", "before")
}

fn from_landmark(stop: Stop, landmark: Landmark, relation: Str) -> Text {
  (known, seen) = (landmark.colony.coral, landmark.sighting.coral)
  gap = (stop.colony.position - landmark.colony.position).abs()
  offset = if gap == 0 { "Level with" } else { "{in_meters(gap)} {relation}" }
  alias = if seen.tag == known.tag { "" } else { " as {seen.tag}" }
  is_in_place = weighing.weigh(landmark.colony, landmark.sighting).evidence.is_in_place()
  place = if is_in_place { known.tag } else { "where {known.tag} was" }
  "{offset} {place} (seen{alias} at {in_meters(seen.distance)})"
}

pub fn is_undecided(laid: Board, stop: Stop) -> Bool {
  doubts.standing(laid, stop.colony.spot) == :doubtful
}

// The ways in which the route may be wrong.
pub fn cautions(laid: Board) -> List<Text> {
  var found = List<Text>()
  today = laid.tracks.tape
  if today.needs_length() {
    found.push(
      "The tags don't show how long the tape is, so these marks suppose {in_meters(today.length)} and may be far out. Enter its length."
    )
  }

  in_register = doubts.count(laid, :register, :unreadable)
  on_slate = doubts.count(laid, :slate, :unreadable)
  if in_register > 0 {
    found.push(
      "The route leaves out {in_register.with_noun("unreadable row", "unreadable rows")} of the register."
    )
  }

  if on_slate > 0 {
    found.push(
      "Mending the slate's {on_slate.with_noun("unreadable row", "unreadable rows")} may shorten the route."
    )
  }

  found
}

pub fn as_text(laid: Board, stops: [Stop]) -> Text {
  var lines: List<Text> = ["Search route, {basis(laid)}"]
  lines.extend(cautions(laid))
  for index, stop in stops {
    doubt = if is_undecided(laid, stop) { " (maybe seen already)" } else { "" }
    target = "{stop.colony.coral.tag}, {look_for(stop)}"
    lines.push("{index + 1}. At {mark(laid, stop)}: {target}{doubt}")
    if is_less_sure(laid, stop) { lines.push("   {less_sure}") }
    lines.push("   {before(stop)}")
    lines.push("   {after(stop)}")
  }

  lines.join("\n")
}
