// How far a fault has been narrowed down, in a few words.
import ../../src/board { BoardRow, Progress }

pub table progress_label(progress: Progress) -> Str {
  :not_seen  => "Not seen yet"
  :narrowing => "Narrowing"
  :one_left  => "Down to one"
  :none_fit  => "Nothing fits"
}

table tone(progress: Progress) -> Literal {
  :not_seen  => "muted"
  :narrowing => "primary"
  :one_left  => "success"
  :none_fit  => "warning"
}

pub view ProgressBadge(progress: Progress) {
  <span class="badge progress {tone(progress)}">{progress_label(progress)}</span>
}

pub view WhatIsLeft(row: BoardRow) {
  <span class="left">
    match row.left {
      0 => "None"
      1 => <strong>{row.cause}</strong>
      else => "{row.left} left"
    }
  </span>
}
