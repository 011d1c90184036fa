// Works out where everything goes on the sonar panel, in the units of its drawing.
must not panic

import ../rules/length { meter }
import ../rules/survey { Side }
import ../rules/tape { Position, Tape }
import ../rules/tracks { Placed, Tracks }

// A plot of this width just fills the panel, and a wider one scrolls.
pub const panel_width = 1200.0
pub const label_height = 22.0

// On a narrow screen, a unit isn't drawn any smaller than this.
pub const least_pixels = 0.78

const margin = 56.0
const ruler_height = 30.0
const mark_width = 44.0
const lane_height = 26.0
const most_lanes = 5
const label_offset = 40.0
const track_spacing = 96.0
const unmeasured_radius = 13.0

// A label that would overlap another goes in a `lane` that's farther from the track.
pub data Blip {
  placed: Placed,
  x: F64,
  radius: F64,
  label_width: F64,
  lane: Size,
  is_labeled: Bool,
}

pub data Scale { from: Position, to: Position, width: F64 } where from < to

pub fn Scale.x(self, position: Int) -> F64 {
  (margin + (@width - 2.0 * margin) * (F64(position) - F64(@from)) / F64(@to - @from)).round()
}

// The round marks from zero to `last` that have room for their labels.
pub fn Scale.marks(self, last: Position) -> List<Position> {
  steps = [1, 2, 5, 10, 25, 50, 100].map(meters => meters * meter)
  step = steps.first_where(it => @x(it) - @x(0) >= 80.0) else (250 * meter)
  List.filled_by(max(0, last) / step + 1, count => count * step)
}

// At a `zoom` of 1, it fills the panel or is as wide as its labels need.
pub data Plot { scale: Scale, zoom: F64, register: List<Blip>, slate: List<Blip> }

// The width of a plot that just fills a frame of this many pixels.
pub fn width_to_fill(pixels: F64) -> F64 { min(panel_width, (pixels / least_pixels).floor()) }

// It zooms out no farther than to `least_width`.
pub fn Plot.new(tracks: Tracks, zoom: F64, least_width: F64 = panel_width) -> Plot {
  (colonies, sightings) = (tracks.placed(:register), tracks.placed(:slate))
  positions = (colonies + sightings).map(it => it.position)
  roomy = max(panel_width, max(room_for(colonies), room_for(sightings)))
  scale = Scale {
    from: min(0, positions.min() else 0),
    to: max(1, (positions.max() else 0).ceil_div(5 * meter)) * 5 * meter,
    width: max(least_width, zoom * roomy),
  }

  is_squeezed = scale.width < roomy
  Plot {
    scale,
    zoom: scale.width / roomy,
    register: arrange(colonies, scale, is_squeezed),
    slate: arrange(sightings, scale, is_squeezed),
  }
}

fn label_width_of(placed: Placed) -> F64 { 14.0 + 8.0 * F64(placed.coral.tag.size) }

fn radius_of(placed: Placed) -> F64 {
  width = placed.coral.width else return unmeasured_radius
  (3.0 + F64(width) / 40.0).clamp(5.0, 24.0)
}

// Corals grow in clumps, so a track needs more room than its labels would take end to end.
fn room_for(track: [Placed]) -> F64 { 1.4 * track.sum(label_width_of) }

// The blips keep their list's order, so that they slide and aren't redrawn when the tape reverses.
// If the plot `is_squeezed`, a label that would cover another is left off.
fn arrange(track: [Placed], scale: Scale, is_squeezed: Bool) -> List<Blip> {
  var blips = List<Blip>(), lane_ends = [-margin; most_lanes]
  for placed in track.sorted_by(it => it.position) {
    x = scale.x(placed.position)
    label_width = label_width_of(placed)
    left = x - label_width / 2.0 - 2.0
    lane = lane_for(left, lane_ends)
    is_labeled = not is_squeezed or lane_ends[lane] <= left
    if is_labeled { lane_ends[lane] = x + label_width / 2.0 }
    blips.push(Blip { placed, x, radius: radius_of(placed), label_width, lane, is_labeled })
  }

  blips.sorted_by(blip => blip.placed.spot.index)
}

// The first lane that has room for a label which starts at `left`, or else the emptiest.
fn lane_for(left: F64, lane_ends: [F64; most_lanes]) -> Size {
  var emptiest = 0
  for lane, end in lane_ends {
    if end <= left { return lane }
    if end < lane_ends[emptiest] { emptiest = lane }
  }

  emptiest
}

pub data Tick { key mark: Int, x: F64 }

// Each track has the marks of its own tape, so today's count backward when it's reversed.
pub fn Plot.ticks(self, side: Side, today: Tape) -> List<Tick> {
  if side == :slate and today.is_lined_up() { return @scale.lined_up_ticks(today) }
  if side == :register or not today.is_reversed {
    return @scale.marks(@scale.to).map(mark => Tick { mark, x: @scale.x(mark) })
  }

  farthest = @slate.map(blip => blip.placed.coral.distance).max() else 0
  @scale.marks(max(today.length, farthest))
    .map(mark => Tick { mark, x: @scale.x(today.convert(mark)) })
}

// Lining up can bring any stretch of today's tape onto the panel, and squeeze its marks together.
fn Scale.lined_up_ticks(self, today: Tape) -> List<Tick> {
  var ticks = List<Tick>()
  for mark in @marks(length.longest) {
    x = @x(today.place_of(mark))
    is_crowded = ticks.last() is some(last) and (x - last.x).abs() < mark_width
    is_on_panel = mark_width / 2.0 <= x <= @width - mark_width / 2.0
    if is_on_panel and not is_crowded { ticks.push(Tick { mark, x }) }
  }

  ticks
}

pub fn Plot.blips(self, side: Side) -> [Blip] {
  if side == :register { @register } else { @slate }
}

// The room that a track's labels and ruler need beyond it.
fn Plot.depth(self, side: Side) -> F64 {
  lanes = @blips(side).map(blip => blip.lane).max() else 0
  label_offset + lane_height * F64(lanes) + label_height / 2.0 + ruler_height
}

pub fn Plot.track_y(self, side: Side) -> F64 {
  @depth(:register) + if side == :register { 0.0 } else { track_spacing }
}

pub fn Plot.middle_y(self) -> F64 { @depth(:register) + track_spacing / 2.0 }

pub fn Plot.height(self) -> F64 { @track_y(:slate) + @depth(:slate) }

// This is measured from the blip's track.
pub fn Blip.label_y(self) -> F64 {
  distance = label_offset + lane_height * F64(@lane)
  if @placed.spot.side == :register { -distance } else { distance }
}

// The label of the stops from number `first` to number `last`, which lie at `from` and `to`.
pub type Waypoint { first: Int, last: Int, from: F64, to: F64 }

pub fn Waypoint.text(self) -> Text {
  if @first == @last { "{@first}" } else { "{@first}–{@last}" }
}

pub fn Waypoint.x(self) -> F64 { (@from + @to) / 2.0 }

pub fn Waypoint.width(self) -> F64 { max(20.0, 6.0 + 7.0 * F64(@text().char_count())) }

fn Waypoint.touches(self, other: Waypoint) -> Bool {
  (@x() - other.x()).abs() < (@width() + other.width()) / 2.0 + 1.0
}

// `xs` are in swimming order. Stops whose labels would touch share one.
pub fn waypoints(xs: [F64]) -> List<Waypoint> {
  var labels = List<Waypoint>()
  for index, x in xs {
    var label = Waypoint { first: index + 1, last: index + 1, from: x, to: x }

    // A shared label is wider, so it may reach the one before that too.
    while labels.last() is some(earlier) and earlier.touches(label) {
      label = Waypoint { ..label, first: earlier.first, from: earlier.from }
      _ = labels.pop()
    }

    labels.push(label)
  }

  labels
}

// An SVG path from a colony down to a sighting.
pub fn Plot.curve(self, colony: Placed, sighting: Placed) -> Text {
  (from, to) = (@scale.x(colony.position), @scale.x(sighting.position))
  (top, middle, bottom) = (@track_y(:register), @middle_y(), @track_y(:slate))
  "M{from} {top} C{from} {middle} {to} {middle} {to} {bottom}"
}

// Where an arrow key goes: to the next coral along the track, or the nearest on the other one.
pub fn next_for_key(tracks: Tracks, from: Placed, key: Str) -> Placed? {
  track = tracks.in_order(from.spot.side)
  at = try track.find(from)
  match key {
    "ArrowLeft" => track.get(at - 1)
    "ArrowRight" => track.get(at + 1)
    "ArrowUp" => nearest(tracks.placed(:register), from)
    "ArrowDown" => nearest(tracks.placed(:slate), from)
    else => none
  }
}

fn nearest(track: [Placed], to: Placed) -> Placed? {
  track.min_by(it => (it.position - to.position).abs())
}
