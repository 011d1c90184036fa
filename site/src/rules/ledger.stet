// An account of every pasted row, for the table and for the file that she takes home.
import csv
import fields
import ./board { Board, Spot }
import ./doubts { Status }
import ./survey { Side }

// `written` and `partner` are rows as they were pasted. An unpaired row's partner is empty.
pub data Entry { spot: Spot, line: Int, written: Text, status: Status, detail: Text, partner: Text }
pub Entry is fields.Fields

pub fn entries(laid: Board) -> List<Entry> {
  entries_of(laid, :register) + entries_of(laid, :slate)
}

fn entries_of(laid: Board, side: Side) -> List<Entry> {
  claim result.size == laid.tracks.rows(side).size
  claim every index in 0..result.size {
    result[index].written == laid.tracks.rows(side)[index].id.text
      and result[index].status == doubts.standing(laid, Spot { side, index }).status
  }

  laid.tracks.spots(side).map(spot => entry_for(laid, spot))
}

fn entry_for(laid: Board, spot: Spot) -> Entry {
  row = laid.tracks.rows(spot.side)[spot.index]
  standing = doubts.standing(laid, spot)
  Entry {
    spot,
    line: row.line,
    written: row.id.text,
    status: standing.status,
    detail: if row.reading is :unreadable(problem) { problem.message } else { standing.label },
    partner: partner_of(laid, spot) else "",
  }
}

fn partner_of(laid: Board, spot: Spot) -> Text? {
  other = spot.across(try laid.link_at(spot))
  laid.tracks.rows(other.side)[other.index].id.text
}

pub fn as_csv(laid: Board) -> Text {
  var sheet = csv.Writer.for_people(',')
  sheet.write_row(["List", "Line", "As written", "Status", "Detail", "Paired with"])
  for it in entries(laid) {
    sheet.write_row([
      it.spot.side.label,
      "{it.line}",
      it.written,
      it.status.name,
      it.detail,
      it.partner,
    ])
  }

  // Excel needs the byte-order mark to read the file as UTF-8.
  "\u{feff}{sheet.take_text()}"
}
