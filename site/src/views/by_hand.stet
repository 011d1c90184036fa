// Lets her pair a row with one that isn't offered, as when a colony has been given a new tag.
import ../rules/doubts
import ../rules/tracks { Placed }
import ../session
import ./card { Card }
import ./reasons

pub view ByHand(subject: Placed, on.pair: (Placed, Placed)) {
  var choice: Int? = none
  live others = doubts.not_offered(session.laid, subject)

  if @others.is_empty() { return }
  <div class="by-hand">
    <select aria-label="Pair by hand" value={edit @choice}>
      <option value="">"Know better? Pair it by hand…"</option>
      for other in @others key other.spot.index {
        is_ruled_out = session.laid.ruled_out.has(subject.spot.link_to(other.spot))
        <option value="{other.spot.index}">
          "{reasons.name(other)}{if is_ruled_out { " (ruled out)" } else { "" }}"
        </option>
      }
    </select>
    if @others.first_where(it => @choice == Int(it.spot.index)) is some(other) {
      ends = if subject.spot.side == :register { (subject, other) } else { (other, subject) }
      <Card subject={subject.spot} ends={ends} badge="Your pick">
        <footer><button on.click={on.pair(ends)}>"Pair with {other.coral.tag}"</button></footer>
      </Card>
    }
  </div>
}
