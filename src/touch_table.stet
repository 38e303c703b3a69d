// The table of touches, with each one's error.
import extra/term_ui as ui
import extra/tui { Style }
import ./fit { Fit }
import ./pose { Pose }
import ./record { Record, Tolerance }
import ./styles
import ./wording { decimal, hundredths }

table Column | title: Str | align: ui.Align {
  name       | "#"        | :right
  x          | "X"        | :right
  y          | "Y"        | :right
  z          | "Z"        | :right
  roll       | "Roll"     | :right
  pitch      | "Pitch"    | :right
  yaw        | "Yaw"      | :right
  error      | "Error"    | :right
  remark     | ""         | :left
}

table Remark | text: Str    | style: Style {
  ordinary   | ""           | styles.plain
  suspicious | "suspicious" | styles.caution
  checking   | "check only" | styles.hint
  excluded   | "excluded"   | styles.muted
}

data Row { name: Text, pose: Pose, remark: Remark }

// Returns the row that's selected now.
pub fn show(record: Record, tolerance: Tolerance, selected: Size) -> Size {
  fit = record.fit()
  rows = rows_of(record, tolerance)
  headings = Column.all.map(column => {
    width: ui.Length = if column is :remark { :fill } else { :fit }
    ui.TableColumn { title: column.title, width, align: column.align }
  })

  ui.table_list("touches", headings, rows.size, selected, takes_focus: false, (index, place) => {
    (row, column) = (rows[index], Column.all[place])
    ui.label(cell(row, column, fit), style: row.remark.style, align: column.align)
  })
}

fn rows_of(record: Record, tolerance: Tolerance) -> List<Row> {
  suspicious = record.suspicious_numbers(tolerance)
  var rows = List<Row>()
  for index, touch in record.touches {
    remark: Remark = if touch.is_excluded {
      :excluded
    } else if suspicious.has(index + 1) {
      :suspicious
    } else {
      :ordinary
    }

    rows.push(Row { name: "{index + 1}", pose: touch.pose, remark })
  }

  for index, check in record.checks {
    rows.push(Row { name: "C{index + 1}", pose: check.pose, remark: :checking })
  }

  rows
}

// Cells are padded so that the columns don't move for ordinary numbers, but can grow for others.
fn cell(row: Row, column: Column, fit: Fit?) -> Text {
  :rpy(pose) = row.pose
  match column {
    :name => row.name.pad_start(3)
    :x => decimal(pose.x).pad_start(8)
    :y => decimal(pose.y).pad_start(8)
    :z => decimal(pose.z).pad_start(8)
    :roll => decimal(pose.roll).pad_start(7)
    :pitch => decimal(pose.pitch).pad_start(7)
    :yaw => decimal(pose.yaw).pad_start(7)
    :error => (fit.map(found => hundredths(found.error_at(row.pose))) else "-").pad_start(6)
    :remark => row.remark.text
  }
}
