// The board, which lists the faults.
import extra/data_table { DataTable, FilterOption }
import widgets/relative_time { RelativeTime }
import ../../src/board { BoardRow, Progress }
import ./layout { Shell }
import ./progress { ProgressBadge, progress_label }
import ./report_forms { PostLink }

view BoardScreen() at "/faults" in Shell {
  live rows = await Server.board.rows()
  live columns = [
    data_table.column("title", "Fault", also_shows: ["number"]),
    data_table.column(
      "progress",
      "Progress",
      filter: true,
      options: progress_options(),
      searchable: false,
    ),
    data_table.column("left", "Explanations", also_shows: ["cause"]),
    data_table.column("reply_count", "Replies", numeric: true, searchable: false),
    data_table.column("author", "Posted by", filter: true),
    data_table.column("posted_at", "Posted", searchable: false),
  ]
  live table = data_table.table(@rows, row => "{row.number}", @columns)

  <title>"Faults"</title>
  <header>
    <hgroup>
      <h1>"Faults"</h1>
      <p>"Everything that the team has posted, and how far each has been narrowed down."</p>
    </hgroup>
    <PostLink/>
  </header>
  <DataTable table={@table} label="Faults" empty="There are no faults here.">
    view cell(row, field) {
      match field {
        "title" => {
          <a class="row-link" href="/faults/{row.number}">
            <span class="fault-number">"#{row.number} "</span>{row.title}
          </a>
        }
        "progress" => <ProgressBadge progress={row.progress}/>
        "left" => <WhatIsLeft row={row}/>
        "reply_count" => <span class="reply-count">"{row.reply_count}"</span>
        "posted_at" => <RelativeTime at={row.posted_at} is_past={true}/>
        else => "{@table.cell_text(row, field)}"
      }
    }
  </DataTable>
}

view WhatIsLeft(row: BoardRow) {
  <span class="left">
    match row.left {
      0 => "None"
      1 => <strong>{row.cause}</strong>
      else => "{row.left} left"
    }
  </span>
}

fn progress_options() -> List<FilterOption> {
  Progress.all.map(progress => FilterOption {
    value: progress.name,
    label: progress_label(progress),
  })
}
