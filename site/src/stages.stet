// Which tab is open below the sonar.
import ./rules/spots { Spot }
import ./session

pub table Stage | label: Str {
  lists         | "Lists"
  matches       | "Matches"
  route         | "Search route"
  rows          | "Every row"
}

pub var current = if session.entered.is_blank() { Stage.lists } else { Stage.matches }

pub fn open(stage: Stage) { @current = stage }

pub fn inspect(spot: Spot) {
  session.select(spot)
  @current = :matches
}

// For a button on another tab, which is about to go and take the focus with it.
pub fn go_to(spot: Spot) {
  inspect(spot)
  Window.focus("subject")
}
