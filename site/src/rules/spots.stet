// Names a row by its list and its index, and finds it in a pair.
must not panic

import ./pairing { Link }
import ./survey { Side }

// One row of either list.
pub data Spot { side: Side, index: Size }

pub fn Spot.is_in(self, link: Link) -> Bool {
  @index == if @side == :register { link.colony } else { link.sighting }
}

// The row at the other end of one of its links.
pub fn Spot.across(self, link: Link) -> Spot {
  if @side == :register {
    Spot { side: :slate, index: link.sighting }
  } else {
    Spot { side: :register, index: link.colony }
  }
}

// `other` is a row of the other list.
pub fn Spot.link_to(self, other: Spot) -> Link {
  (colony, sighting) = if @side == :register {
    (@index, other.index)
  } else {
    (other.index, @index)
  }

  Link { colony, sighting }
}
