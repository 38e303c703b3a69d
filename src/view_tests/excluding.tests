// Excluding a touch with x, and putting it back.
import system { FakeDisk }
import vectors { vec3 }
import ../keyboard { down, escape, keys_to_add, keys_to_touch_and_check, keys_to_type, up }
import ../robot { four_lines, shaky_touches, slipped, touch, true_tip_on_screen, varied_touches }
import ../wizard { Wizard, row_named }

with Fs, Disk, FileInfo, FileControl = FakeDisk.new()

test "x excludes the selected touch, which still shows its error, and puts it back" {
  var wizard = Wizard()
  slipped = touch(150, 20, 100, vec3(8.0, 0.0, 0.0))
  before = wizard.press(keys_to_add(varied_touches()[..4] + [slipped, varied_touches()[4]]) + up)
  expect not before.contains("Z 156.00")

  after = wizard.press("x")
  expect after.contains(true_tip_on_screen)
  expect row_named(after, "5")[7..] == ["8.00", "excluded"]
  expect wizard.press("x") == before
}

test "x acts on the highlighted row, even after a longer table in the history" {
  var wizard = Wizard()
  _ = wizard.press(keys_to_touch_and_check() + "sy" + escape)
  _ = wizard.press(keys_to_add(varied_touches()[..3]) + "h" + down.repeat(5) + escape)
  moves = each(0..3)
  _ = wizard.press(up.repeat(moves))
  expect wizard.highlighted_row() == "{3 - moves}"

  _ = wizard.press("x")
  excluded = wizard.app.record().touches.map(touch => touch.is_excluded)
  expect excluded == List.filled_by(3, index => index == 2 - moves)
}

test "a look at the history doesn't change which touch x excludes" {
  var wizard = Wizard()
  _ = wizard.press(keys_to_touch_and_check() + "sy" + escape)
  _ = wizard.press(keys_to_add(shaky_touches()) + "h" + escape)
  _ = wizard.press("x")
  expect wizard.app.record().touches.find_where(touch => touch.is_excluded) == 9
}

test "with every touch excluded there's no fit, and putting them all back brings it back" {
  var wizard = Wizard()
  without = wizard.press(keys_to_type(four_lines) + "x{up}".repeat(4))
  for number in 1..=4 {
    expect row_named(without, "{number}")[7..] == ["-", "excluded"]
  }

  expect without.contains("Not determined yet.") and not without.contains("Try ")
  expect without.contains("You have 0 of at least 4 touches.")
  expect wizard.press("c").contains("nothing to check yet") and wizard.app.mode is :browsing

  restored = wizard.press("x{down}".repeat(4))
  expect restored.contains(true_tip_on_screen)
  expect restored.contains("Try roll -140, pitch 0, yaw -60.")
}
