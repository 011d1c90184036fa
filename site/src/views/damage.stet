// Says what was wrong with the saved work, until her next change replaces it.
import ../session

pub view Damage() {
  if session.is_unreadable {
    <p class="alert warning" role="alert">
      "Your saved work couldn't be read, so this is the example. "
      "What's saved is left alone until you change something."
    </p>
  }
}
