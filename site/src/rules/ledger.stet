// An account of every pasted row, for the table and for the file that she takes home.
must not panic

import csv
import fields
import ./board { Board }
import ./doubts { Status }
import ./rows { Row }
import ./spots { Spot }
import ./survey { Side }

// `written` and `partner` are rows as they were pasted. An unpaired row's partner is empty.
pub data Entry { spot: Spot, line: Int, written: Text, status: Status, detail: Text, partner: Text }
pub Entry is fields.Fields

pub fn entries(laid: Board) -> List<Entry> {
  // There's one entry for each row, with the register's first.
  spec first_sighting = laid.tracks.register.size
  claim result.size == first_sighting + laid.tracks.slate.size
  claim every index, row in laid.tracks.register {
    accounts_for(
      result[index],
      row,
      Spot { side: :register, index },
      laid.pairing.links.any(it => it.colony == index),
    )
  }

  claim every index, row in laid.tracks.slate {
    accounts_for(
      result[first_sighting + index],
      row,
      Spot { side: :slate, index },
      laid.pairing.links.any(it => it.sighting == index),
    )
  }

  // Two paired rows name each other.
  claim every link in laid.pairing.links {
    (colony, sighting) = (result[link.colony], result[first_sighting + link.sighting])
    colony.partner == sighting.written and sighting.partner == colony.written
  }

  entries_of(laid, :register) + entries_of(laid, :slate)
}

spec fn accounts_for(entry: Entry, row: Row, spot: Spot, is_paired: Bool) -> Bool {
  entry.spot == spot
    and entry.line == row.line
    and entry.written == row.id.text
    and (entry.status == :unreadable) == (row.reading is :unreadable(_))
    and (entry.status == :paired) == is_paired
    and (is_paired or entry.partner.is_empty())
}

fn entries_of(laid: Board, side: Side) -> List<Entry> {
  laid.tracks.spots(side).map(spot => entry_for(laid, spot))
}

fn entry_for(laid: Board, spot: Spot) -> Entry {
  proved require spot.index < laid.tracks.rows(spot.side).size

  row = laid.tracks.rows(spot.side)[spot.index]
  standing = doubts.standing(laid, spot)
  Entry {
    spot,
    line: row.line,
    written: row.id.text,
    status: standing.status,
    detail: if row.reading is :unreadable(problem) { problem.message } else { standing.label },
    partner: partner_of(laid, spot) else "",
  }
}

fn partner_of(laid: Board, spot: Spot) -> Text? {
  other = spot.across(try laid.link_at(spot))
  laid.tracks.rows(other.side)[other.index].id.text
}

pub fn as_csv(laid: Board) -> Text {
  var sheet = csv.Writer.for_people(',')
  sheet.write_row(["List", "Line", "As written", "Status", "Detail", "Paired with"])
  for it in entries(laid) {
    sheet.write_row([
      it.spot.side.label,
      "{it.line}",
      it.written,
      it.status.name,
      it.detail,
      it.partner,
    ])
  }

  // Excel needs the byte-order mark to read the file as UTF-8.
  "\u{feff}{sheet.take_text()}"
}
