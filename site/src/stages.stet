// Which tab is open below the sonar.
import ./rules/board { Spot }
import ./session

pub table Stage | label: Str {
  lists         | "Lists"
  matches       | "Matches"
  route         | "Search route"
  rows          | "Every row"
}

pub var current = if session.entered.is_blank() { Stage.lists } else { Stage.matches }

pub fn open(stage: Stage) { @current = stage }

pub fn inspect(spot: Spot) {
  session.select(spot)
  @current = :matches
}
