// How the window's rows are shared out. From top to bottom, they hold:
//
//     the heading
//     the table of touches, which also takes any rows that are left over
//     the tip and the advice, or else a calibration's report
//     a prompt, if one is open
//     a warning, if there is one
//     the keys
//
// When room runs out, the advice or the report is cut first, and then the warning.

// This always has room for the selected row, the tip and the RMS line.
pub const min_columns = 80
pub const min_rows = 20

const heading_rows = 1
const prompt_rows = 1
const key_rows = 1

// A panel's border takes two rows, and with its padding four columns.
const border_rows = 2
const border_columns = 4

// The table always shows its headings and the selected row.
const min_table_rows = border_rows + 2

// The tip takes one line, the warning that it's too short two, and the RMS line two if it wraps.
const max_tip_rows = border_rows + 1 + 2 + 2

// A warning can quote text of any length, so it's cut to leave room for what has to stay in view.
pub fn max_warning_rows(window_rows: Size) -> Size {
  kept_in_view = heading_rows + min_table_rows + max_tip_rows + prompt_rows + key_rows
  max(window_rows, min_rows) - kept_in_view
}

// Of the rows between the heading and the warning, returns how many the panels below the table may
// take.
pub fn rows_below_table(rows: Size, has_prompt: Bool) -> Size {
  remaining(rows, min_table_rows + (if has_prompt { prompt_rows } else { 0 }))
}

// The tip's panel is always whole, and the advice's gets the rest of the rows below the table.
// Returns none if they wouldn't hold a line of it.
pub fn advice_rows(below_table: Size, tip_lines: Size) -> Size? {
  rows = remaining(below_table, border_rows + tip_lines)
  if rows > border_rows { rows } else { none }
}

// Returns the width of the text in a panel.
pub fn text_columns(columns: Size) -> Size { remaining(columns, border_columns) }

// A window that's too small can have nothing left.
fn remaining(room: Size, taken: Size) -> Size { max(room - taken, 0) }
