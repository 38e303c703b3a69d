// The table of touches.
import extra/term_ui as ui
import ./pose { Pose }

table Column | title: Str | width: Size {
  number     | "#"        | 3
  x          | "X"        | 8
  y          | "Y"        | 8
  z          | "Z"        | 8
  roll       | "Roll"     | 7
  pitch      | "Pitch"    | 7
  yaw        | "Yaw"      | 7
}

// Returns the row that's selected now.
pub fn show(touches: [Pose], selected: Size) -> Size {
  headings = Column.all.map(column => {
    ui.TableColumn { title: column.title, width: :fixed(column.width), align: :right }
  })

  ui.table_list("touches", headings, touches.size, selected, takes_focus: false, (row, column) => {
    ui.label(cell(row, touches[row], Column.all[column]), align: :right)
  })
}

fn cell(row: Size, touch: Pose, column: Column) -> Text {
  match column {
    :number => "{row + 1}"
    :x => typed_number(touch.x)
    :y => typed_number(touch.y)
    :z => typed_number(touch.z)
    :roll => typed_number(touch.roll)
    :pitch => typed_number(touch.pitch)
    :yaw => typed_number(touch.yaw)
  }
}

fn typed_number(number: pose.Number) -> Text { pose.to_float(number).round_to(2).to_fixed(2) }
