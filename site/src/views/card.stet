// One possible pair, with the reasoning behind its score.
import ../rules/spots { Spot }
import ../rules/tolerances
import ../rules/tracks { Placed }
import ../rules/weighing
import ../session
import ./reasons

// It shows the row at the other end from `subject`. Its children are its verdict and its buttons.
pub view Card(subject: Spot, ends: (Placed, Placed), badge: Str, children: view()) {
  (colony, sighting) = ends
  candidate = weighing.weigh(colony, sighting)
  other = if subject.side == :slate { colony } else { sighting }
  weighed = candidate.evidence

  <article class="candidate">
    <header>
      <Tag text={other.coral.tag}/>
      <div>
        <h3>"{badge} · {reasons.distance(session.laid, other)}"</h3>
        <small>{other.coral.note}</small>
      </div>
      <p class="score"><b>"{candidate.score}"</b>"/100"</p>
    </header>
    <dl>
      <Clue
        label="Digits"
        text={reasons.digits(weighed)}
        points={weighed.digit_points()}
        most={tolerances.most_digit_points}
      />
      <Clue
        label="Position"
        text={reasons.position(weighed)}
        points={weighed.position_points()}
        most={tolerances.most_position_points}
      />
      <Clue
        label="Size"
        text={reasons.size(weighed)}
        points={weighed.size_points()}
        most={tolerances.most_size_points}
      />
    </dl>
    children()
  </article>
}

view Clue(label: Str, text: Str, points: Int, most: Int) {
  <dt>{label}</dt>
  <dd class="clue">{text}</dd>
  <dd class="points">
    "{points}/{most}"<span class="bar" style.width="{100.0 * F64(points) / F64(most)}%"></span>
  </dd>
}

// A tag, drawn as the plastic one is, with a patch of growth over each hidden digit.
pub view Tag(text: Str) {
  <span class="tag">
    for at, character in text.char_list() key at {
      <span class.overgrown={character == '?'}>"{character}"</span>
    }
  </span>
}
