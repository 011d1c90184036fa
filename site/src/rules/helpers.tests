import ./board { reconcile }
import ./pairing { Link }
import ./survey { Survey, Verdict }

// Two colonies fit the sighting equally well.
pub const tie = Survey { register: "411 5.0 30\n412 5.4 30", slate: "41? 5.2 30" }

// Each pair's tags, as in "412=41?".
pub fn pairs(entered: Survey) -> List<Text> {
  laid = reconcile(entered)
  laid.pairing.links.map(link => {
    (colony, sighting) = laid.tracks.ends(link)
    "{colony.coral.tag}={sighting.coral.tag}"
  })
}

// Gives a verdict on two rows, by their indexes.
pub fn decide(edit entered: Survey, colony: Size, sighting: Size, verdict: Verdict) {
  entered.decide(reconcile(entered).tracks.decision(Link { colony, sighting }, verdict))
}

// These are crowded and alike, so that ties and rivals are common.
pub type Choice = Int where 0 <= it <= 3
pub data Sample { name: Choice, place: Choice, size: Choice? }

pub fn write(samples: [Sample]) -> Text {
  names = ["411", "412", "41?", "?12"]
  samples.map(it => "{names[it.name]} {it.place * 40}cm {width_of(it)}").join("\n")
}

fn width_of(sample: Sample) -> Text { sample.size.map(size => "{20 + size * 5}") else "?" }
