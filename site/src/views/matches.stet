// The queue of doubtful sightings, beside the row that's being looked at.
import icons { Icon }
import ../rules/length
import ../session
import ../stages
import ./card { Tag }
import ./inspector { Inspector }
import ./notice { Notice }
import ./reasons

pub view Matches() {
  <Notice/>
  <div class="matches">
    if not session.queue.is_empty() { <Queue/> }
    <div class="subject" id="subject" tabindex="-1">
      if session.subject is some(subject) {
        <Inspector key={subject.spot} subject={subject}/>
      } else if session.entered.is_blank() {
        <p class="empty">
          "Paste your register and your slate under Lists, and their matches appear here."
        </p>
      } else {
        <AllDecided/>
      }
    </div>
  </div>
}

view Queue() {
  <nav class="queue" aria-label="Sightings to decide" data-standing="doubtful">
    for sighting in session.queue key sighting.spot.index {
      <button
        class="plain"
        aria-label="Decide {reasons.name(sighting)}"
        aria-current={session.subject?.spot == sighting.spot}
        on.click={session.select(sighting.spot)}
      >
        <Tag text={sighting.coral.tag}/>
        <span>{length.in_meters(sighting.coral.distance)}</span>
      </button>
    }
  </nav>
}

view AllDecided() {
  <div class="empty">
    <Icon name={icons.circle_check}/>
    <h2>"Nothing is waiting for your call"</h2>
    <p>"Pick any coral on the tracks to see its reasoning, or to undo its match."</p>
    <button class="primary" on.click={stages.open(:route)}>"See the search route"</button>
  </div>
}
