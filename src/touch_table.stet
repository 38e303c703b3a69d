// The table of touches, with each one's error.
import extra/term_ui as ui
import extra/tui { Style }
import ./fit { Fit }
import ./formats { Format }
import ./pose { Pose }
import ./record { Record }
import ./styles
import ./suspects { Suspects }
import ./wording { fixed, hundredths }

table Remark | text: Str    | style: Style {
  ordinary   | ""           | styles.plain
  corrected  | "corrected"  | styles.plain
  suspicious | "suspicious" | styles.caution
  checking   | "check only" | styles.hint
  excluded   | "excluded"   | styles.muted
}

data Row { name: Text, pose: Pose, remark: Remark }

// Returns the row that's selected now.
pub fn show(record: Record, suspects: Suspects?, selected: Size) -> Size {
  format = record.format() else return 0
  fit = record.fit()
  rows = rows_of(record, suspects)
  columns = columns_of(format)

  // A table's columns never shrink, so wider rows get a table of their own. Otherwise they'd go on
  // squeezing out the remarks after they had gone.
  size = if rows.any(row => is_wide(row.pose, fit)) { "wide" } else { "ordinary" }
  name = "{size} {format.name} touches"
  ui.table_list(name, columns, rows.size, selected, takes_focus: false, (index, place) => {
    row = rows[index]
    ui.label(cells(row, fit)[place], style: row.remark.style, align: columns[place].align)
  })
}

// Any other row is whole in the smallest window.
fn is_wide(pose: Pose, fit: Fit?) -> Bool {
  (x, y, z) = pose.millimetres()
  [x, y, z].any(mm => mm.abs() >= 9000) or (fit is some(found) and found.error_at(pose) >= 900.0)
}

fn columns_of(format: Format) -> List<ui.TableColumn> {
  titles: List<Str> = ["#"] + format.headings.words().list() + ["Error"]
  remarks = ui.TableColumn { title: "", width: :fill, align: :left }
  titles.map(title => ui.TableColumn { title, width: :fit, align: :right }) + [remarks]
}

fn rows_of(record: Record, suspects: Suspects?) -> List<Row> {
  var rows = List<Row>()
  for index, touch in record.touches {
    remark: Remark = if touch.is_excluded {
      :excluded
    } else if suspects is some(found) and found.numbers.has(index + 1) {
      :suspicious
    } else if not touch.replaced.is_empty() {
      :corrected
    } else {
      :ordinary
    }

    rows.push(Row { name: "{index + 1}", pose: touch.pose, remark })
  }

  for index, check in record.checks {
    rows.push(Row { name: "C{index + 1}", pose: check.pose, remark: :checking })
  }

  rows
}

// Cells are padded so that the columns don't move for ordinary numbers, but can grow for others.
fn cells(row: Row, fit: Fit?) -> List<Text> {
  (unit, rotation) = (row.pose.format().unit, row.pose.format().rotation)
  var texts: List<Text> = [row.name.pad_start(3)]
  for place, number in row.pose.numbers() {
    (places, width) = if place < 3 {
      (unit.places, unit.width)
    } else {
      (rotation.places, rotation.width)
    }

    texts.push(fixed(number, places).pad_start(width))
  }

  texts.push((fit.map(found => hundredths(found.error_at(row.pose))) else "-").pad_start(6))
  texts.push(row.remark.text)
  texts
}
