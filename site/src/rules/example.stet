// An invented 30 m transect, with one of each awkward case.
import ./survey { Survey }

const register = """
  104, 1.2, 34, Porites mound
  117, 2.9, 52, table Acropora
  123, 4.6, 18, Seriatopora
  138, 6.1, 41, Platygyra brain coral
  152, 7.8, 27, Montipora plate
  211, 9.6, 30, pink Pocillopora
  217, 10.2, 30, brown Pocillopora
  240, 12.0, 66, Porites bommie
  263, 13.7, 22, Favites
  305, 15.5, 15, young Acropora
  309, 15.9, 48, Lobophyllia
  326, 17.8, 37, Goniastrea
  358, 19.4, 24, Pavona on rubble
  371, 21.3, 80, table Acropora
  402, 23.5, 29, Galaxea
  415, 25.0, 20, Stylophora under a ledge
  433, 26.2, 45, Diploastrea
  460, 28.6, 58, Turbinaria
  """

const slate = """
  104 1.3 36
  1?7 3.0 58
  ?23 4.5 19
  152 7.9 29 pale edge
  21? 9.9 32 brown, tag under algae
  240 12.2 67
  268 13.8 23 tag scratched
  30? 15.7 50
  ??? 17.9 39 tag buried in sponge
  371 21.4 35 half snapped off
  358 22.4 25 loose on the sand
  4?2 23.6 31
  433 smudge 46
  590 27.4 9 not one of ours?
  46? 28.7 61
  """

// The same dive, as it would have been written along a tape laid from the far end.
const backward_slate = """
  46? 1.3 61
  590 2.6 9 not one of ours?
  433 smudge 46
  4?2 6.4 31
  358 7.6 25 loose on the sand
  371 8.6 35 half snapped off
  ??? 12.1 39 tag buried in sponge
  30? 14.3 50
  268 16.2 23 tag scratched
  240 17.8 67
  21? 20.1 32 brown, tag under algae
  152 22.1 29 pale edge
  ?23 25.5 19
  1?7 27.0 58
  104 28.7 36
  """

pub const transect = Survey { register, slate }
pub const laid_backward = Survey { register, slate: backward_slate }

pub fn is_example(entered: Survey) -> Bool {
  entered.register == register and (entered.slate == slate or entered.slate == backward_slate)
}
