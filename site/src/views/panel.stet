// The sonar's frame: the totals, which also serve as its legend, and the controls for the tape.
import icons { Icon }
import widgets/toasts
import ../rules/advice { Advice }
import ../rules/doubts { Standing }
import ../rules/length { Length, centimeter }
import ../rules/rows
import ../rules/survey { Side }
import ../rules/tape_length
import ../rules/tolerances
import ../session
import ./sonar { Sonar }

type Meters = Decimal(2)
type TapeMeters = Meters where 1 <= it <= 1000, "Give a length from 1 to 1000 meters."

pub view Panel() {
  <section class="panel screen-only" aria-label="Transect">
    <header>
      <Totals/>
      <TapeControls/>
    </header>
    if session.entered.lines_up { <AnchorCount/> }
    <TapeAdvice/>
    <Sonar/>
  </section>
}

fn count(side: Side, wanted: Standing) -> Size { doubts.count(session.laid, side, wanted) }

view Totals() {
  <ul class="totals">
    <Total kind={:clear} amount={session.laid.pairing.links.size} label="paired"/>
    <Total kind={:doubtful} amount={count(:slate, :doubtful)} label="to decide"/>
    <Total kind={:missing} amount={count(:register, :missing)} label="not seen"/>
    <Total kind={:extra} amount={count(:slate, :extra)} label="extra"/>
    <Total
      kind={:unreadable}
      amount={count(:register, :unreadable) + count(:slate, :unreadable)}
      label="unreadable"
    />
  </ul>
}

view Total(kind: Standing, amount: Int, label: Str) {
  <li data-standing={kind}><b>"{amount}"</b>" {label}"</li>
}

view TapeControls() {
  live given: TapeMeters? =
    TapeMeters.of(Meters.units((session.entered.tape_length else 0) / centimeter))

  today = session.laid.tracks.tape
  guess = (F64(today.length) / F64(length.meter)).to_fixed(2).without_trailing_zeros()

  <div class="controls">
    if session.entered.is_reversed {
      <label class="tape-length">
        "Tape length (m)"
        <input
          inputmode="decimal"
          placeholder={if today.is_lined_up() { "Not needed" } else { "{guess} (guess)" }}
          value={@given}
          on.change={session.set_tape_length(value.map(it => Length(it.units * centimeter)))}
        />
      </label>
    }
    <label>
      <input
        type="checkbox"
        role="switch"
        checked={session.entered.is_reversed}
        on.change={flip(checked)}
      />
      "Reverse today's tape"
    </label>
    <label>
      <input
        type="checkbox"
        role="switch"
        checked={session.entered.lines_up}
        on.change={session.set_lines_up(checked)}
      />
      "Line up by the tags"
    </label>
  </div>
}

view AnchorCount() {
  today = session.laid.tracks.tape
  found = today.anchors.size

  <p class="anchors" class.too-few={not today.is_lined_up()} role="status">
    <Icon name={icons.diamond}/>
    if not today.is_lined_up() {
      "Too few anchors to line up: {found} of the {tolerances.fewest_anchors} needed. "
      "An anchor is a whole tag that's in each list once, drifts within "
      "{length.in_meters(tolerances.drift_slack)} of a neighboring one, and is at least "
      "{length.in_meters(tolerances.anchor_spacing)} past the last anchor."
    } else if today.drifts() is some((least, most)) {
      "Lined up by {found} anchors, {drift_range(least, most)}."
    } else {
      "Lined up by {found} anchors."
    }
  </p>
}

fn drift_range(least: Int, most: Int) -> Text {
  if least == most { return "each with a drift of {length.in_meters(least)}" }
  "with drifts from {length.in_meters(least)} to {length.in_meters(most)}"
}

// Her decisions outlast the switch, though she made them with the sightings in other places.
fn flip(is_reversed: Bool) {
  session.set_reversed(is_reversed)
  if session.laid.confirmed.size + session.laid.ruled_out.size > 0 {
    toasts.show(
      "Your earlier decisions still stand. Check that they fit this way around.",
      kind: :warning,
    )
  }
}

view TapeAdvice() {
  // A decision changes none of these three, so it doesn't have the advice worked out again.
  live tracks = session.laid.tracks
  live lines_up = session.entered.lines_up
  live clear_now = session.laid.clear_count()
  live suggestion = advice.suggest(@tracks, @lines_up, @clear_now)

  today = session.laid.tracks.tape
  farthest = tape_length.farthest_of(rows.corals_in(session.laid.tracks.slate))

  if today.needs_length() {
    <p class="advice" role="status">
      <Icon name={icons.ruler}/>
      "Enter the tape's length. The tags don't give it, so nothing joins by itself until you do."
    </p>
  }

  if @suggestion is some(it) {
    <p class="advice" role="status">
      <Icon name={icons.arrow_left_right}/>{in_words(it, @lines_up)}
    </p>
  }
  if today.is_reversed and not today.is_lined_up() and farthest > today.length {
    <p class="advice" role="status">
      <Icon name={icons.ruler}/>
      "The slate has a sighting at {length.in_meters(farthest)}, past the end of a {length.in_meters(today.length)} tape. Check the tape length."
    </p>
  }
}

fn in_words(suggested: Advice, lines_up: Bool) -> Text {
  (change, turned) = (suggested.change, suggested.gives.tape)
  reversing = "{if turned.is_reversed { "on" } else { "off" }} “Reverse today's tape”"
  lining_up = "{if lines_up { "off" } else { "on" }} “Line up by the tags”"
  switches = match change {
    :lining_up => lining_up
    :reversing => reversing
    :both => "{reversing} and {lining_up}"
  }

  var text = if change.flips_reversed { "The tape may run the other way. " } else { "" }
  matches = suggested.gives.clear.with_noun("clear match", "clear matches")
  text += "Switching {switches} gives {matches} instead of {suggested.instead_of}"
  if turned.needs_length() {
    text += ", if you then confirm that it's {length.in_meters(turned.length)} long"
  }

  "{text}."
}
