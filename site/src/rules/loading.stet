// Opens saved work, which may have been edited by hand, so its decisions can't be trusted.
must not panic

import ./board { Board }
import ./pairing { Link }
import ./survey { Survey, Verdict }
import ./unpairing { is_board_of }

pub fn open(saved: Survey) -> Survey {
  claim survey.are_consistent(result.decisions)
  claim identical(result, Survey { ..saved, decisions: result.decisions })
  claim if survey.are_consistent(saved.decisions) { result == saved }

  // A contradicted decision is reopened, the others are kept, and none is made for her.
  claim every it in saved.decisions {
    result.decisions.has(if saved.contradicts(it) { it.reopened() } else { it })
  }

  claim every it in result.decisions {
    it.verdict == :reopened or (saved.decisions.has(it) and not saved.contradicts(it))
  }

  mended = saved.with_contradictions_reopened()
  if mended == saved { return mended }

  // As when a match is undone, a clear match mustn't snatch a row that's just been freed.
  (before, after) = (board.reconcile(saved), board.reconcile(mended))
  snatching = after.pairing.links.filter(link => {
    not after.confirmed.has(link) and before.confirmed.any(it => it.shares_row(link))
  })

  held_back = snatching.map(link => after.tracks.decision(link, :reopened))
  prove every link in snatching {
    every verdict: Verdict {
      not after.tracks.decision(link, verdict).is_among(mended.decisions)
    }
  }

  prove every added in held_back {
    added.verdict == :reopened and every it in mended.decisions {
      it.colony != added.colony or it.sighting != added.sighting
    }
  }

  Survey { ..mended, decisions: mended.decisions + held_back }
}

pub proof fn undoing_frees_both_rows(saved: Survey, laid: Board, link: Link, after: Board) {
  require open(saved) returns _, is_board_of(laid, open(saved)), laid.pairing.links.has(link)
  require unpairing.undo_match(open(saved), laid, link) returns _
  require is_board_of(after, unpairing.undo_match(open(saved), laid, link))

  // Whatever was saved.
  claim unpairing.is_undone(link, laid, after)
}
