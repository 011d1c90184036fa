// Draws the two lists as tracks, with a line for each pair and each open candidate.
import page
import extra/zoomable/buttons
import ../rules/doubts
import ../rules/length { meter }
import ../rules/rows { Coral }
import ../rules/survey { Side }
import ../rules/tracks { Placed }
import ../session
import ../stages
import ./plot { Blip, Plot }
import ./reasons
import ./search

const most_zoom = 8.0
const diamond = "M0 -7 L7 0 L0 7 L-7 0 z"

live highlighted = if stages.current == :matches { session.subject?.spot } else { none }

pub view Sonar() {
  var zoom = 1.0
  var least_width = plot.panel_width
  live drawn = Plot(session.laid.tracks, @zoom, least_width: @least_width)

  task measure_frame {
    await next_draw()
    await page.watch_rect("#tracks", found => {
      if found is some(frame) and frame.width > 0.0 {
        @least_width = plot.width_to_fill(frame.width)
      }
    })
  }

  task follow_subject {
    restart on @highlighted, @zoom
    await next_draw()
    scroll_to_subject()
  }

  laid = session.laid
  width = @drawn.scale.width

  <div class="sonar">
    <div
      class="scroller"
      id="tracks"
      role="group"
      aria-label="The two tracks"
      tabindex="0"
      on.keydown={move_by_key(event)}
    >
      <svg
        viewBox="0 0 {width} {@drawn.height()}"
        style.width="{100.0 * width / plot.panel_width}%"
        style.min-width="{plot.least_pixels * width}px"
      >
        <Backdrop drawn={@drawn}/>
        for link in doubts.open_links(laid) key (link.colony, link.sighting) {
          <Line drawn={@drawn} ends={laid.tracks.ends(link)} kind={:doubtful}/>
        }
        for link in laid.pairing.links key (link.colony, link.sighting) {
          <Line
            drawn={@drawn}
            ends={laid.tracks.ends(link)}
            kind={if laid.confirmed.has(link) { :chosen } else { :clear }}
          />
        }
        for side in Side.all { <Track drawn={@drawn} side={side}/> }
        if stages.current == :route { <Swim drawn={@drawn}/> }
      </svg>
    </div>
    if session.entered.is_blank() {
      <p class="silence">"No echoes yet. Paste your two lists below."</p>
    }
    <div class="sweep"></div>
    <p class="caption top">{Side.register.title}</p>
    <p class="caption bottom">
      {Side.slate.title}
      if session.entered.is_reversed { ", reversed" }
      if laid.tracks.tape.is_lined_up() { ", lined up" }
    </p>
    <buttons.Buttons
      can_zoom_in={@zoom < most_zoom}
      can_zoom_out={width > @least_width}
      on.zoom={@zoom = min(most_zoom, @drawn.zoom * value)}
    />
  </div>
}

fn move_by_key(pressed: KeyEvent) {
  if not pressed.key.starts_with("Arrow") or pressed.alt or pressed.meta { return }
  pressed.prevent_default()
  tracks = session.laid.tracks
  next = if session.subject is some(from) {
    plot.next_for_key(tracks, from, pressed.key)
  } else {
    tracks.placed(:register).first()
  }

  spot = next?.spot else return
  stages.inspect(spot)
  Window.focus("echo-{spot.side.name}-{spot.index}")
}

// This only scrolls sideways, so the page stays where she has put it.
fn scroll_to_subject() {
  frame = page.rect("#tracks") else return
  drawing = page.rect("#tracks > svg") else return
  label = page.rect(".echo.selected") else return
  if label.x < frame.x + label.width or label.x + 2.0 * label.width > frame.x + frame.width {
    left = label.x - drawing.x - (frame.width - label.width) / 2.0
    Window.scroll("tracks", left.round().to_int() else 0, 0)
  }
}

// Range rings spread from last year's zero.
view Backdrop(drawn: Plot) {
  zero = drawn.scale.x(0)

  for mark in drawn.scale.marks(drawn.scale.to) {
    <circle class="ring" cx={zero} cy={drawn.middle_y()} r={drawn.scale.x(mark) - zero}/>
  }
}

view Line(drawn: Plot, ends: (Placed, Placed), kind: doubts.Standing) {
  (colony, sighting) = ends

  <path
    class="line"
    class.selected={@highlighted == colony.spot or @highlighted == sighting.spot}
    data-standing={kind}
    d={drawn.curve(colony, sighting)}
  />
}

view Track(drawn: Plot, side: Side) {
  y = drawn.track_y(side)

  <g class="track" data-side={side}>
    <line class="tape" x1="0" x2={drawn.scale.width} y1={y} y2={y}/>
    <Ruler drawn={drawn} side={side}/>
    // The stems come first, so that none is drawn over a label.
    for blip in drawn.blips(side) key blip.placed.spot.index {
      if blip.is_labeled {
        <line class="stem" transform="translate({blip.x} {y})" y2={blip.label_y()}/>
      }
    }
    for blip in drawn.blips(side) key blip.placed.spot.index { <Echo blip={blip} y={y}/> }
  </g>
}

view Ruler(drawn: Plot, side: Side) {
  y = drawn.track_y(side)

  for tick in drawn.ticks(side, session.laid.tracks.tape) {
    x = tick.x
    <line class="tape" x1={x} x2={x} y1={y - 6.0} y2={y + 6.0}/>
    <text class="mark" x={x} y={if side == :register { 16.0 } else { drawn.height() - 14.0 }}>
      "{tick.mark / meter} m"
    </text>
  }
}

view Echo(blip: Blip, y: F64) {
  (spot, coral) = (blip.placed.spot, blip.placed.coral)
  standing = doubts.standing(session.laid, spot)
  is_anchor = session.laid.tracks.is_anchor(spot)

  <g
    class="echo"
    class.selected={@highlighted == spot}
    class.anchor={is_anchor}
    id="echo-{spot.side.name}-{spot.index}"
    role="button"
    tabindex="-1"
    aria-label="Look at {reasons.name(blip.placed)}"
    on.click={stages.inspect(spot)}
    on.keydown.enter={stages.go_to(spot)}
    data-standing={standing}
    transform="translate({blip.x} {y})"
  >
    <title>
      {at_a_glance(coral, standing)}
      if is_anchor { " It's an anchor." }
    </title>
    <circle class="ping" r={blip.radius + 6.0}/>
    if coral.width is none {
      <Unmeasured radius={blip.radius} is_anchor={is_anchor}/>
    } else {
      <circle class="body" r={blip.radius}/>
      if is_anchor { <path class="core" d={diamond}/> } else { <circle class="core" r="2.5"/> }
    }
    if blip.is_labeled {
      <rect
        x={-blip.label_width / 2.0}
        y={blip.label_y() - plot.label_height / 2.0}
        width={blip.label_width}
        height={plot.label_height}
        rx="5"
      />
      <text y={blip.label_y()}>{coral.tag}</text>
    }
  </g>
}

fn at_a_glance(coral: Coral, standing: doubts.Standing) -> Text {
  "{length.in_meters(coral.distance)}, {length.how_wide(coral.width)}. {standing.label}."
}

// A circle of any size would suggest a width, so this is a square. Its question mark takes the
// middle, and an anchor's diamond goes on a corner.
view Unmeasured(radius: F64, is_anchor: Bool) {
  <path class="body unmeasured" d="M{-radius} {-radius} H{radius} V{radius} H{-radius} z"/>
  <path class="question-mark" d="M-4.5 -4 C-4.5 -9.5 4.5 -9.5 4.5 -4 C4.5 -1 0 -1 0 3 M0 7.5 v0.5"/>
  if is_anchor {
    <path class="core" d={diamond} transform="translate({radius} {-radius})"/>
  }
}

// The search route runs between the tracks, with each stop's number under its colony.
view Swim(drawn: Plot) {
  xs = search.stops.map(stop => drawn.scale.x(stop.colony.position))
  step = if search.heading == :up { 8.0 } else { -8.0 }
  from = (xs.first() else return) - 5.0 * step
  to = (xs.last() else return) + 5.0 * step
  y = drawn.middle_y()

  <path class="swim" d="M{from} {y} H{to}"/>
  <path class="arrow" d="M{to + step} {y} l{-step} -5 v10 z"/>
  for index, label in plot.waypoints(xs) key index {
    <g class="waypoint" transform="translate({label.x()} {y})">
      <rect x={-label.width() / 2.0} y="-10" width={label.width()} height="20" rx="10"/>
      <text>{label.text()}</text>
    </g>
  }
}
