// Opens saved work, which may have been edited by hand, so its decisions can't be trusted.
must not panic

import ./board { Board }
import ./pairing { Link }
import ./survey { Survey }
import ./undoing { is_board_of }

pub fn open(saved: Survey) -> Survey {
  claim survey.are_consistent(result.decisions)
  claim identical(result, Survey { ..saved, decisions: result.decisions })
  claim if survey.are_consistent(saved.decisions) { result == saved }

  saved
}

pub proof fn undoing_frees_both_rows(saved: Survey, laid: Board, link: Link, after: Board) {
  require open(saved) returns _, is_board_of(laid, open(saved)), laid.pairing.links.has(link)
  require undoing.undo_match(open(saved), laid, link) returns _
  require is_board_of(after, undoing.undo_match(open(saved), laid, link))

  // Whatever was saved.
  claim undoing.is_undone(link, laid, after)
}
