// All that the ecologist has entered. A decision sits beside the pasted text and never edits it,
// which is why undoing a match can't alter a row.
import json { Json }
import ./copying { Twins }
import ./edits { Edit }
import ./following
import ./length { Length }
import ./rows { RowId }

pub table Side | label: Str | title: Str {
  register     | "Register" | "Last year's register"
  slate        | "Slate"    | "Today's slate"
}

// A pair that's `reopened` is offered again, but doesn't join by itself.
pub type Verdict = confirmed | reopened | ruled_out

// A row has twins if she has since pasted a copy beside it.
pub data Decision {
  colony: RowId,
  sighting: RowId,
  verdict: Verdict,
  colony_twins: Twins? = none,
  sighting_twins: Twins? = none,
}

pub data Survey {
  register: Text = "",
  slate: Text = "",
  is_reversed: Bool = false,
  lines_up: Bool = false,       // This is the switch, which does nothing without enough anchors.
  tape_length: Length? = none,  // It's worked out from the lists unless she gives it.
  decisions: List<Decision> = [],
}

pub Survey is Json

pub fn Survey.is_blank(self) -> Bool { @register.is_blank() and @slate.is_blank() }

pub fn Survey.list(self, side: Side) -> Str {
  if side == :register { @register } else { @slate }
}

pub fn Survey.set_list(edit self, side: Side, text: Str) {
  claim every other: Side {
    @list(other) == if other == side { text } else { (old self).list(other) }
  }

  claim @decisions.map(it => it.verdict) == (old @decisions).map(it => it.verdict)
  claim if are_consistent(old @decisions) { are_consistent(@decisions) }

  @decisions = following.follow(@decisions, side, Edit(@list(side), text))
  if side == :register { @register = text } else { @slate = text }
}

pub fn Decision.row(self, side: Side) -> RowId {
  if side == :register { @colony } else { @sighting }
}

pub fn Decision.with_row(self, side: Side, id: RowId) -> Decision {
  if side == :register {
    Decision { ..self, colony: id }
  } else {
    Decision { ..self, sighting: id }
  }
}

pub fn Decision.twins(self, side: Side) -> Twins? {
  if side == :register { @colony_twins } else { @sighting_twins }
}

pub fn Decision.with_twins(self, side: Side, take twins: Twins?) -> Decision {
  if side == :register {
    Decision { ..self, colony_twins: twins }
  } else {
    Decision { ..self, sighting_twins: twins }
  }
}

// Whether she has given this verdict on these two rows, whatever twins they've gained since.
pub spec fn Decision.is_among(self, decisions: [Decision]) -> Bool {
  decisions.any(it => it.colony == @colony and it.sighting == @sighting and it.verdict == @verdict)
}

// No pair has two verdicts, and no row is confirmed with two partners. A survey starts with no
// decisions, and `decide` and `set_list` keep this true.
pub fn are_consistent(decisions: [Decision]) -> Bool {
  decisions.all(a => decisions.all(b => a == b or not clash(a, b)))
}

// This is for claims, so it's kept apart from `replaces`, which it checks.
fn clash(a: Decision, b: Decision) -> Bool {
  (a.colony == b.colony and a.sighting == b.sighting)
    or (a.verdict == :confirmed
      and b.verdict == :confirmed
      and (a.colony == b.colony or a.sighting == b.sighting))
}

pub spec fn Survey.contradicts(self, decision: Decision) -> Bool {
  @decisions.any(other => other != decision and clash(other, decision))
}

pub fn Survey.with_contradictions_reopened(self) -> Survey {
  claim are_consistent(result.decisions)

  decisions = @decisions.map(it => {
    if @decisions.any(other => other.replaces(it) and other != it) { it.reopened() } else { it }
  })

  Survey { ..self, decisions }
}

// Two verdicts on one pair come out the same, even if their twins differ.
pub fn Decision.reopened(self) -> Decision {
  Decision { ..self, verdict: :reopened, colony_twins: none, sighting_twins: none }
}

pub fn Survey.decide(edit self, decision: Decision) {
  claim identical(self, Survey { ..old self, decisions: @decisions })
  claim @decisions.has(decision)

  // It drops just the earlier decisions that clash with it, and adds no others.
  claim every earlier in old @decisions { clash(earlier, decision) or @decisions.has(earlier) }
  claim every kept in @decisions {
    kept == decision or ((old @decisions).has(kept) and not clash(kept, decision))
  }

  claim if are_consistent(old @decisions) { are_consistent(@decisions) }

  @decisions.retain(earlier => not decision.replaces(earlier))
  @decisions.push(decision)
}

pub fn Decision.replaces(self, earlier: Decision) -> Bool {
  (same_colony, same_sighting) = (@colony == earlier.colony, @sighting == earlier.sighting)
  are_both_confirmed = @verdict == :confirmed and earlier.verdict == :confirmed
  if are_both_confirmed { same_colony or same_sighting } else { same_colony and same_sighting }
}
