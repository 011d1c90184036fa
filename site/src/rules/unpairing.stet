// Undoes a match, so that its two rows are free and every other pair is as it was.
must not panic

import ./board { Board }
import ./pairing { Link }
import ./survey { Survey, Verdict }
import ./tracks { Tracks }

// `laid` is the board of `entered`, which the page has already worked out.
pub fn undo_match(entered: Survey, laid: Board, link: Link) -> Survey {
  proved require laid.pairing.links.has(link)

  claim identical(result, Survey { ..entered, decisions: result.decisions })
  claim if survey.are_consistent(entered.decisions) { survey.are_consistent(result.decisions) }
  claim if survey.are_consistent(entered.decisions) and is_board_of(laid, entered) {
    every after: Board {
      if is_board_of(after, result) { is_undone(link, laid, after) }
    }
  }

  links = to_reopen(laid, link)
  changed = reopen(entered, laid.tracks, links)
  prove every after: Board {
    if survey.are_consistent(entered.decisions)
        and is_board_of(laid, entered)
        and is_board_of(after, changed) {
      is_undone(link, laid, after)
    }
  } by {
    // Both boards follow their decisions, which differ only on the links that were reopened.
    pairs_follow_decisions(entered, laid)
    pairs_follow_decisions(changed, after)
    reopening_shows_on_the_board(entered, changed, links, laid, after)
    frees_just_its_rows(link, laid, after)
  }

  changed
}

pub spec fn is_board_of(laid: Board, entered: Survey) -> Bool {
  board.reconcile(entered) returns _ and board.reconcile(entered) == laid
}

// Every row is as it was, neither of the link's is in any pair, and no other pair has come or gone.
pub spec fn is_undone(link: Link, before: Board, after: Board) -> Bool {
  after.tracks == before.tracks
    and every kept in after.pairing.links {
      kept.colony != link.colony
        and kept.sighting != link.sighting
        and before.pairing.links.has(kept)
    }
    and every other in before.pairing.links { other == link or after.pairing.links.has(other) }
}

// The match may have stood in the way of a clear one, as after the tape is reversed. That one is
// reopened too, or it would snatch a row that she has just freed.
fn to_reopen(laid: Board, link: Link) -> List<Link> {
  claim result.has(link)
  claim every it in result {
    it == link or (it.shares_row(link) and laid.tracks.has_ends(it) and not laid.ruled_out.has(it))
  }

  claim every other: Link {
    if laid.may_join(other) and other.shares_row(link) { result.has(other) }
  }

  blocked = laid.candidates.filter(it => {
    it.link.shares_row(link) and it.is_clear(laid.candidates) and not laid.ruled_out.has(it.link)
  })

  blocked.map(it => it.link) + [link]
}

fn reopen(entered: Survey, tracks: Tracks, links: [Link]) -> Survey {
  proved require every link in links { tracks.has_ends(link) }

  claim identical(result, Survey { ..entered, decisions: result.decisions })
  claim if survey.are_consistent(entered.decisions) { survey.are_consistent(result.decisions) }
  claim are_reopened(links, tracks, entered, result)

  var changed = entered
  for link in links { changed.decide(tracks.decision(link, :reopened)) }

  changed
}

// Each of `links` has no verdict but reopened, and every other pair has the one that it had.
spec fn are_reopened(links: [Link], tracks: Tracks, before: Survey, after: Survey) -> Bool {
  every link: Link {
    every verdict: Verdict {
      if tracks.has_ends(link) {
        decision = tracks.decision(link, verdict)
        decision.is_among(after.decisions)
          == if links.has(link) {
            verdict == :reopened
          } else {
            decision.is_among(before.decisions)
          }
      }
    }
  }
}

// With consistent decisions, the pairs are hers, and the clear matches that hers leave room for.
spec fn follows_decisions(laid: Board) -> Bool {
  every link: Link {
    laid.pairing.links.has(link)
      == (laid.confirmed.has(link)
        or (laid.may_join(link) and not laid.confirmed.any(it => it.shares_row(link))))
  }
}

// None of `links` is confirmed or may join any longer, and every other pair stands as it did.
spec fn withholds(links: [Link], before: Board, after: Board) -> Bool {
  after.tracks == before.tracks
    and every link: Link {
      after.confirmed.has(link) == (before.confirmed.has(link) and not links.has(link))
    }
    and every link: Link {
      after.may_join(link) == (before.may_join(link) and not links.has(link))
    }
}

proof fn pairs_follow_decisions(entered: Survey, laid: Board) {
  require survey.are_consistent(entered.decisions), is_board_of(laid, entered)
  claim follows_decisions(laid)
}

proof fn reopening_shows_on_the_board(
  entered: Survey,
  changed: Survey,
  links: [Link],
  before: Board,
  after: Board,
) {
  require identical(changed, Survey { ..entered, decisions: changed.decisions })
  require is_board_of(before, entered), is_board_of(after, changed)
  require are_reopened(links, before.tracks, entered, changed)
  claim withholds(links, before, after)

  // No decision changes the candidates, so none changes which of them are clear.
  prove after.candidates == before.candidates
  prove every link: Link {
    after.confirmed.has(link) == (before.confirmed.has(link) and not links.has(link))
  }

  prove every link: Link {
    after.ruled_out.has(link) == (before.ruled_out.has(link) and not links.has(link))
  }

  prove every link: Link {
    if before.tracks.has_ends(link) {
      after.reopened.has(link) == (before.reopened.has(link) or links.has(link))
    }
  }
}

proof fn frees_just_its_rows(link: Link, before: Board, after: Board) {
  require before.pairing.links.has(link), follows_decisions(before), follows_decisions(after)
  require withholds(to_reopen(before, link), before, after)
  claim is_undone(link, before, after)

  links = to_reopen(before, link)
  prove every other in before.pairing.links { other == link or not other.shares_row(link) }
  prove every other in before.pairing.links { other == link or not links.has(other) }
  prove every kept in after.pairing.links { kept != link and before.pairing.links.has(kept) }
}
