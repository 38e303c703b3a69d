// Abandoning an attempt with n and y.
import io
import system { FakeDisk }
import ../keyboard { clear_line, down, escape, keys_to_check, keys_to_touch_and_check, pasted, up }
import ../logbook { Logbook }
import ../robot { four_lines, good_check }
import ../wizard { Wizard, act_in_another_run, file, saved_logbook, smallest }

with Fs, Disk, FileInfo, FileControl = FakeDisk.new()

// Of the letters, these leave out those that open another prompt or screen. Alt-n is also what a
// quick Esc and n are read as.
const letters: List<Str> = ["n", "y", "N", "Y", "x", "j", "k", "g", "é", "н", "\x1bn", "\x1by"]
const other_keys: List<Str> = [up, down, "1", " ", "\r", "\t", clear_line]

test "n starts again after a y, and the old touches stay in the file" {
  var wizard = Wizard()
  expect wizard.press(keys_to_touch_and_check() + "n").contains("Start again")
  expect wizard.press(escape).contains("The check passed")
  expect wizard.press("ny").contains("You have 0")

  // With no touches, there's nothing to abandon.
  _ = wizard.press("ny")
  expect saved_logbook().abandoned == [robot.checked_record()]
}

test "n puts away a check that an older wizard left without any touches" {
  _ = act_in_another_run(Logbook.new(), :add_check(good_check()))
  var wizard = Wizard()
  _ = wizard.press("ny")
  expect wizard.app.record().format() is none and wizard.app.logbook.abandoned.size == 1
}

test "a letter closes the question about starting again, and does nothing else" {
  var wizard = Wizard(window: smallest)
  wizard.add_and_select_second(four_lines)
  (screen, contents) = (wizard.press(keys_to_check + up), io.read(file))
  for keys in ["nxy", "nq", "nYy"] {
    expect wizard.press(keys) == screen and io.read(file) == contents
    expect not wizard.session.has_quit()
  }
}

test "every letter but y leaves the question as Esc does" {
  var wizard = Wizard(window: smallest)
  wizard.add_and_select_second(four_lines)
  _ = wizard.press(keys_to_check + up + up)
  (screen, contents) = (wizard.press("n{escape}"), io.read(file))
  for letter in "abcdefghijklmnopqrstuvwxzABCDEFGHIJKLMNOPQRSTUVWXYZßÑ否".chars {
    expect wizard.press("n{letter}") == screen and wizard.highlighted_row() == "3"
    expect io.read(file) == contents and not wizard.session.has_quit()
  }
}

test "an attempt is abandoned just by a y that's the first letter after the n that asked" (
  choices: [u8; 6],
) {
  var wizard = Wizard(window: smallest), is_asking = true
  _ = wizard.press("a1 2 3 4 5 6\rn")
  keys: List<Str> = letters + other_keys + [escape]
  for key in choices.map(choice => keys[choice % keys.size]) + ["y"] {
    screen = wizard.press(key)
    is_confirmed = is_asking and key == "y"
    expect saved_logbook().abandoned.is_empty() != is_confirmed
    if is_confirmed { return }
    if not other_keys.has(key) { is_asking = not is_asking and key == "n" }
    expect screen.contains("Start again") == is_asking
  }
}

test "a pasted letter neither answers the question nor closes it" {
  var wizard = Wizard()
  _ = wizard.press("a{four_lines[0]}\rn")
  for letter in ["y", "x"] {
    expect wizard.press(pasted(letter)).contains("Start again")
    expect saved_logbook().abandoned.is_empty()
  }

  expect wizard.press("y").contains("You have 0") and saved_logbook().abandoned.size == 1
}
