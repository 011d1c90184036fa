// Explains the tolerances, with the same constants that the matching uses.
import icons { Icon }
import widgets/dialog
import ../rules/length { in_centimeters, in_meters }
import ../rules/tolerances

pub view Method() {
  var is_open = false

  <button
    class="ghost icon"
    aria-label="How it matches"
    title="How it matches"
    on.click={@is_open = true}
  >
    <Icon name={icons.info}/>
  </button>
  if @is_open {
    <dialog.Dialog aria-label="How it matches" on.close={@is_open = false}>
      <div class="stack">
        <Tolerances/>
        <button on.click={@is_open = false}>"Close"</button>
      </div>
    </dialog.Dialog>
  }
}

view Tolerances() {
  <h2>"How it matches"</h2>
  <p>
    "A pair scores up to {tolerances.most_digit_points} points for legible digits, "
    "{tolerances.most_position_points} for position and {tolerances.most_size_points} for size. "
    "It joins by itself only if all of these hold:"
  </p>
  <ul>
    <li>"At most one digit is hidden, and the rest agree."</li>
    <li>"It's within {in_meters(tolerances.tape_slack)} of last year's place."</li>
    <li>
      "It has grown by at most {tolerances.most_growth_percent}%, "
      "shrunk by at most {tolerances.most_shrinkage_percent}%, "
      "or changed by at most {in_centimeters(tolerances.width_slack)}."
    </li>
    <li>
      "It's {tolerances.clear_lead} points ahead of every rival, and no rival has the whole tag."
    </li>
    <li>
      "Place and size alone give that lead, if a rival's tag fits as well apart from its zeros."
    </li>
    <li>"If the tape is reversed, it's lined up, or you or the tags have given its length."</li>
  </ul>
  <p>
    "Anything else waits for you. You're offered a whole tag at any distance, a partial one "
    "within {in_meters(tolerances.reach)}, and one with a wrong digit if its place and size "
    "both fit."
  </p>
  <p>
    "If either width is ?, the pair gets no points for size, and its size never counts as odd. "
    "Another pair has to beat it on digits and position alone."
  </p>
  <p>
    "Lining up takes {tolerances.fewest_anchors} or more anchors, which are whole tags that "
    "drift like a neighbor. Each lands on its colony, and the sightings between them land in "
    "proportion. Two neighbors that moved together can't be told from a shifted tape."
  </p>
  <p class="muted">
    "Your lists and decisions are saved in this browser, and aren't sent anywhere."
  </p>
}
