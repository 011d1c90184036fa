// All that's known about one row, and what can be done with it.
import ../rules/doubts { Standing }
import ../rules/length { in_meters }
import ../rules/spots { Spot }
import ../rules/survey { Side }
import ../rules/tracks { Placed }
import ../session
import ./by_hand { ByHand }
import ./card { Card, Tag }
import ./notice
import ./reasons

table question(side: Side, standing: Standing) -> Str {
  _         | :clear or :chosen => "Paired"
  :slate    | :doubtful         => "Which colony is this?"
  :register | :doubtful         => "Did you see this colony?"
  :slate    | _                 => "No colony that's left fits this sighting"
  :register | _                 => "Not seen today, so it's on the search route"
}

pub view Inspector(subject: Placed) {
  laid = session.laid
  spot = subject.spot
  standing = doubts.standing(laid, spot)

  <div class="inspector" data-standing={standing}>
    <header>
      <h2><Tag text={subject.coral.tag}/>" {question(spot.side, standing)}"</h2>
      <p class="facts">{facts(subject)}</p>
    </header>
    <div class="cards">
      if laid.link_at(spot) is some(link) {
        <Card subject={spot} ends={laid.tracks.ends(link)} badge={standing.label}>
          <footer><button on.click={session.undo_match(link)}>"Undo match"</button></footer>
        </Card>
      } else {
        <Candidates subject={spot}/>
      }
    </div>
    if standing.status == :unpaired { <ByHand subject={subject} on.pair={pair(value)}/> }
  </div>
}

fn facts(subject: Placed) -> Text {
  coral = subject.coral
  var text = if subject.spot.side == :slate { "Seen today" } else { "Registered last year" }
  text += " at {reasons.distance(session.laid, subject)}"
  if subject.position != coral.distance and not session.laid.tracks.tape.is_lined_up() {
    text += " (last year's {in_meters(subject.position)})"
  }

  text += ", {length.how_wide(coral.width)}"
  if coral.note.is_empty() { text } else { "{text}: “{coral.note}”" }
}

view Candidates(subject: Spot) {
  laid = session.laid
  ranked = doubts.ranked(laid, subject)

  for candidate in ranked key (candidate.link.colony, candidate.link.sighting) {
    link = candidate.link
    other = laid.tracks.place(subject.across(link)) else continue
    ends = laid.tracks.ends(link)
    <Card subject={subject} ends={ends} badge={reasons.rank(candidate, ranked)}>
      <p class="hold">{reasons.hold(laid, candidate)}</p>
      <footer>
        <button class.primary={candidate.score == ranked[0].score} on.click={pair(ends)}>
          "Pair with {other.coral.tag}"
        </button>
        <button class="ghost" on.click={session.decide(link, :ruled_out)}>
          "Rule out {other.coral.tag}"
        </button>
      </footer>
    </Card>
  }
}

// The page moves on to the next doubt, so a notice says what was just done.
fn pair(ends: (Placed, Placed)) {
  (colony, sighting) = ends
  session.decide(colony.spot.link_to(sighting.spot), :confirmed)
  notice.show("Paired {reasons.name(colony)} with {reasons.name(sighting)}.")
}
