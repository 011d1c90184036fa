// Says what was wrong with the saved work, until her next change replaces it.
import ../session

pub view Damage() {
  if session.is_unreadable {
    <p class="alert warning" role="alert">
      "Your saved work couldn't be read, so this is the example. "
      "What's saved is left alone until you change something."
    </p>
  } else if session.had_contradictions {
    <p class="alert warning" role="alert">
      "Some of your saved decisions contradicted each other, and need making again. "
      "Those pairs are waiting for you. Both lists and your other decisions are kept."
    </p>
  }
}
