test effect {
  "411 è", "411 éè", false      => :adds
  "\t411", "\t411\n\t", false   => :adds
  "411 pale", "411", false      => :erases
  "411 pale", "x", false        => :overwrites
  "411", "411\n522 9 40", false => :pastes
  "411 pale", "522 9 40", false => :pastes
  "411", "4112", true           => :pastes
}
