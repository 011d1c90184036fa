// The points, distances and sizes that the rules go by. They're a judgment, and haven't been tried
// on field data.
import ./length { centimeter, meter }

// A perfect fit scores 100.
pub const most_digit_points = 50
pub const most_position_points = 30
pub const most_size_points = 20
pub const wrong_digit_penalty = 20

// A pair joins by itself only if it's this many points ahead of every rival.
pub const clear_lead = 10

// A tape never lies in quite the same place twice.
pub const tape_slack = 50 * centimeter
pub const reach = 2 * meter

pub const most_growth_percent = 35
pub const most_shrinkage_percent = 20
pub const width_slack = 3 * centimeter

// Lining up takes anchors that drift like a neighbor, and that are spread along the tape.
pub const fewest_anchors = 3
pub const drift_slack = 50 * centimeter
pub const anchor_spacing = meter

// Tags agree on a reversed tape's length if each is this near the middle one.
pub const length_slack = 50 * centimeter

// Most transects are whole meters long, but rounding a length any farther could settle a tie.
pub const rounding_slack = 10 * centimeter

// Without the tags, a tape's length is guessed as a multiple of this.
pub const length_step = 5 * meter

// The clear matches that another setting has to gain to be suggested. One more could be chance.
pub const least_gain = 2
