// The board, which lists the faults.
import extra/data_table { Column, DataTable, FilterOption }
import widgets/relative_time { RelativeTime }
import widgets/tabs
import ../../src/board { BoardRow, Progress }
import ../../src/faults { Outcome }
import ./closing { outcome_label }
import ./layout { Shell }
import ./progress { ProgressBadge, WhatIsLeft, progress_label }
import ./report_forms { PostLink }

view BoardScreen(edit closed: Bool = false) at "/faults" in Shell {
  live rows = await Server.board.rows(@closed)

  <title>"Faults"</title>
  <header>
    <hgroup>
      <h1>"Faults"</h1>
      <p>"Everything that the team has posted, and how far each has been narrowed down."</p>
    </hgroup>
    <PostLink/>
  </header>
  <tabs.Tabs
    id="board"
    aria-label="Faults"
    items={[false, true]}
    selected={@closed}
    on.select={@closed = value}
  >
    view label(is_closed) {
      if is_closed { "Closed" } else { "Open" }
    }
  </tabs.Tabs>
  <tabs.Panel id="board"><FaultTable key={@closed} rows={@rows} is_closed={@closed}/></tabs.Panel>
}

view FaultTable(rows: List<BoardRow>, is_closed: Bool) {
  live columns = [
    data_table.column("title", "Fault", also_shows: ["reference"]),
    if is_closed { outcome_column() } else { progress_column() },
    data_table.column("left", "Explanations", also_shows: ["cause"]),
    data_table.column("reply_count", "Replies", numeric: true, searchable: false),
    data_table.column("author", "Posted by", filter: true),
    data_table.column("posted_at", "Posted", searchable: false),
  ]
  live table = data_table.table(rows, row => "{row.number}", @columns)

  <DataTable table={@table} label="Faults" empty="There are no faults here.">
    view cell(row, field) {
      match field {
        "title" => {
          <a class="row-link" href="/faults/{row.number}">
            <span class="fault-number">"{row.reference} "</span>{row.title}
          </a>
        }
        "progress" => <ProgressBadge progress={row.progress}/>
        "outcome" => {
          if row.outcome is some(outcome) { <span class="badge">{outcome_label(outcome)}</span> }
        }
        "left" => <WhatIsLeft row={row}/>
        "reply_count" => <span class="reply-count">"{row.reply_count}"</span>
        "posted_at" => <RelativeTime at={row.posted_at} is_past={true}/>
        else => "{@table.cell_text(row, field)}"
      }
    }
  </DataTable>
}

fn progress_column() -> Column {
  options = Progress.all.map(it => FilterOption { value: it.name, label: progress_label(it) })
  data_table.column("progress", "Progress", filter: true, options: options, searchable: false)
}

fn outcome_column() -> Column {
  options = Outcome.all.map(it => FilterOption { value: it.name, label: outcome_label(it) })
  data_table.column("outcome", "Outcome", filter: true, options: options, searchable: false)
}
