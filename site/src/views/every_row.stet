// The table of every pasted row.
import browser
import icons { Icon }
import extra/data_table { DataTable }
import ../rules/doubts
import ../rules/ledger { Entry }
import ../session
import ../stages

pub view EveryRow() {
  live columns = [
    data_table.column("written", "As written"),
    data_table.column("spot.side", "List", filter: true, width: 100),
    data_table.column("line", "Line", width: 80, searchable: false),
    data_table.column("status", "Status", filter: true, width: 160),
    data_table.column("detail", "Detail", cell_class: "wrap"),
    data_table.column("partner", "Paired with"),
    data_table.actions_column("Actions", width: 180),
  ]
  live entries = ledger.entries(session.laid)
  live table = data_table.table(@entries, name_of, @columns, is_paged: false)

  <DataTable
    table={@table}
    label="Every pasted row"
    empty="Nothing has been pasted yet."
    style.max-height="80vh"
  >
    view buttons() {
      <button on.click={Files.download(File([ledger.as_csv(session.laid)], "coral-matches.csv"))}>
        <Icon name={icons.download}/>"Download CSV"
      </button>
    }

    view cell(entry, field) {
      match field {
        "written" => <span class="as-written own">{entry.written}</span>
        "partner" => <span class="as-written partner">{entry.partner}</span>
        "status" => <span class="state" data-standing={doubts.standing(session.laid, entry.spot)}>
          {entry.status.name}
        </span>
        "actions" => <Actions entry={entry}/>
        else => "{@table.cell_text(entry, field)}"
      }
    }
  </DataTable>
}

fn name_of(entry: Entry) -> Text { "{entry.spot.side.name} line {entry.line}" }

view Actions(entry: Entry) {
  if session.laid.link_at(entry.spot) is some(link) {
    <button
      class="ghost small"
      aria-label="Undo match of {name_of(entry)}"
      on.click={session.undo_match(link)}
    >
      "Undo match"
    </button>
  }
  if entry.status == :unreadable {
    <button class="ghost small" aria-label="Mend {name_of(entry)}" on.click={mend(entry)}>
      "Mend"
    </button>
  } else {
    <button
      class="ghost small"
      aria-label="Open {name_of(entry)}"
      on.click={stages.go_to(entry.spot)}
    >
      "Open"
    </button>
  }
}

// Puts the caret at the end of the row's line.
fn mend(entry: Entry) {
  side = entry.spot.side
  stages.open(:lists)
  Window.focus("list-{side.name}")

  // The entry is as it was last drawn, and another tab may have shortened the list since.
  list = session.entered.list(side)
  lines = list.lines()
  Window.place_caret("list-{side.name}", lines[..entry.line.clamp(0, lines.size)].join("\n"))
}
