import vectors { vec3 }
import ./decimals { Number, to_float }
import ./robot {
  checked_record, good_check, touch, touch_and_check, true_tip, varied_touches, with_bent_tool,
}

const now = Moment.from_ms(0)

test "each calibration keeps its record, and is compared with the one before" {
  var book = Logbook.new()
  for _ in 0..2 {
    touch_and_check(edit book)
    book.apply(:calibrate(1, now))
  }

  expect book.calibrations.map(each => each.record) == [checked_record(), checked_record()]
  expect book.calibrations.map(each => each.change_from_previous?.distance) == [none, some(0)]
  expect book.in_progress == Record.new()
  expect book.apply(:calibrate(1, now)) fails calibration.NotReady { verdict: :too_few }
}

test "each comparison is with the latest calibration, whatever came before or was abandoned" {
  var book = Logbook.new()
  for bend in [0.0, 10.0, 7.0, 8.0] {
    touch_and_check(edit book)
    book.apply(:start_over)
    for pose in varied_touches() {
      book.apply(:add_touch(with_bent_tool(pose, vec3(0.0, 0.0, bend))))
    }

    book.apply(:add_check(with_bent_tool(good_check(), vec3(0.0, 0.0, bend))))
    book.apply(:calibrate(1, now))
  }

  expect book.calibrations.map(each => each.tip.z) == [156, 166, 163, 164]
  changes = book.calibrations.map(each => each.change_from_previous)
  expect changes.map(change => change?.z) == [none, some(10), some(-3), some(1)]
  expect changes.map(change => change?.distance) == [none, some(10), some(3), some(1)]
}

test "starting over keeps the touches that were given up on" {
  var book = Logbook.new()
  touch_and_check(edit book)
  book.apply(:start_over)
  expect book.abandoned == [checked_record()] and book.in_progress == Record.new()
}

// Few angles, so that touches are often alike or turn about one axis.
table Angle | degrees: Number {
  level     | 0
  slight    | 3
  forward   | 45
  back      | -45
}

type Step =
  | add(Angle, Angle, Angle, slip: [Bool; 3])
  | toggle(u8)
  | check_and_save(Angle, Angle, Angle)

fn action_of(step: Step, record: Record) -> Action? {
  match step {
    :add(roll, pitch, yaw, slip) => {
      mm = slip.map(is_up => if is_up { 0.1 } else { -0.1 })
      :add_touch(touch(roll.degrees, pitch.degrees, yaw.degrees, vec3(mm[0], mm[1], mm[2])))
    }
    :toggle(choice) => {
      index = Int(choice) % (record.touches.size + 1)
      :set_excluded(index, not (try record.touches.get(index)).is_excluded)
    }
    :check_and_save(roll, pitch, yaw) => :add_check(touch(roll.degrees, pitch.degrees, yaw.degrees))
  }
}

// The tolerance is loose, so that only the rule about alike poses protects the result.
test "whatever a careful user does, a saved tip is within 1 mm of the truth" (steps: List<Step>) {
  var book = Logbook.new()
  for step in steps {
    book.apply(action_of(step, book.in_progress) else continue) catch record.Refusal(_) { continue }
    if step is :check_and_save(..) {
      book.apply(:calibrate(1000, now)) catch calibration.NotReady(_) {}
    }
  }

  for saved in book.calibrations {
    tip = vec3(to_float(saved.tip.x), to_float(saved.tip.y), to_float(saved.tip.z))
    expect (tip - true_tip).length() < 1.0
  }
}
