import ./board { reconcile }
import ./pairing { Link }
import ./survey { Survey, Verdict }

// Two colonies fit the sighting equally well.
pub const tie = Survey { register: "411 5.0 30\n412 5.4 30", slate: "41? 5.2 30" }

// Each pair's tags, as in "412=41?".
pub fn pairs(entered: Survey) -> List<Text> {
  laid = reconcile(entered)
  laid.pairing.links.map(link => {
    (colony, sighting) = laid.tracks.ends(link)
    "{colony.coral.tag}={sighting.coral.tag}"
  })
}

// Gives a verdict on two rows, by their indexes.
pub fn decide(edit entered: Survey, colony: Size, sighting: Size, verdict: Verdict) {
  entered.decide(reconcile(entered).tracks.decision(Link { colony, sighting }, verdict))
}
