// The search route for the last dive, to read, copy or print.
import icons { Icon }
import widgets/toasts
import ../rules/doubts
import ../rules/length
import ../rules/route { Stop }
import ../session
import ../stages
import ./card { Tag }
import ./directions
import ./reasons

var starts_at_far_end = false

pub live heading = route.heading_for(session.entered.is_reversed, @starts_at_far_end)
pub live stops = route.plan(session.laid, @starts_at_far_end)

pub view Search() {
  <div class="search">
    if not @stops.is_empty() { <Summary/> }
    for caution in directions.cautions(session.laid) { <p class="caution">{caution}</p> }
    if @stops.is_empty() { <NoStops/> }
    <ol class="stops">
      for index, stop in @stops key stop.colony.spot.index {
        <StopRow number={index + 1} stop={stop}/>
      }
    </ol>
  </div>
}

view Summary() {
  first = @stops.first() else return
  last = @stops.last() else return
  span = directions.span(session.laid, first, last)

  <header>
    <hgroup>
      <h2>
        "{@stops.size.with_noun("colony", "colonies")} to find"
        if span > 0 { " over {length.in_meters(span)}" }
      </h2>
      <p>"In swimming order, {directions.basis(session.laid)}."</p>
    </hgroup>
    <div class="row screen-only">
      <div class="segmented" role="group" aria-label="Where the swim starts">
        <button aria-pressed={not @starts_at_far_end} on.click={@starts_at_far_end = false}>
          "From 0 m"
        </button>
        <button aria-pressed={@starts_at_far_end} on.click={@starts_at_far_end = true}>
          "From the far end"
        </button>
      </div>
      <button on.click={copy_route()}><Icon name={icons.clipboard}/>"Copy"</button>
      <button on.click={Window.print()}><Icon name={icons.printer}/>"Print"</button>
    </div>
  </header>
}

action copy_route() {
  skip if running

  if await Clipboard.write(directions.as_text(session.laid, @stops)) {
    toasts.show("Copied the route.", kind: :success)
  } else {
    toasts.show("This browser wouldn't copy the route.", kind: :error)
  }
}

view StopRow(number: Int, stop: Stop) {
  <li class="stop" data-standing={doubts.standing(session.laid, stop.colony.spot)}>
    <span class="order">"{number}"</span>
    <b class="tape-mark">{directions.mark(session.laid, stop)}</b>
    <div class="target">
      <Tag text={stop.colony.coral.tag}/>
      <span class="look-for">{directions.look_for(stop)}</span>
      if directions.is_undecided(session.laid, stop) {
        <button
          class="link"
          aria-label="Maybe seen: {reasons.name(stop.colony)}"
          on.click={stages.go_to(stop.colony.spot)}
        >
          "Maybe seen"
        </button>
      }
      if directions.is_less_sure(session.laid, stop) {
        <small class="less-sure">{directions.less_sure}</small>
      }
    </div>
    <div class="neighbors">
      <p><Icon name={icons.arrow_right_from_line}/>{directions.before(stop)}</p>
      <p><Icon name={icons.arrow_right_to_line}/>{directions.after(stop)}</p>
    </div>
  </li>
}

view NoStops() {
  <div class="empty">
    <Icon name={icons.anchor}/>
    if session.laid.pairing.links.is_empty() {
      <h2>"There are no colonies to look for"</h2>
      <p>"Paste last year's register under Lists."</p>
    } else {
      <h2>"Every colony on the track is accounted for"</h2>
      <p>"Enjoy your last dive."</p>
    }
  </div>
}
