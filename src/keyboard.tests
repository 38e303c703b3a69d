// The keys that tests press, as a terminal sends them.
import vectors { vec3 }
import ./formats { Format }
import ./pose { Pose }
import ./robot { exact_check_line, good_check, shown_in, touch, varied_touches }

pub const up = "\x1b[A"
pub const down = "\x1b[B"
pub const left = "\x1b[D"
pub const right = "\x1b[C"
pub const home = "\x1b[H"
pub const escape = "\x1b"
pub const backspace = "\x7f"
pub const clear_line = "\x15"  // Ctrl-U
pub const interrupt = "\x03"   // Ctrl-C

// Marks the text as a paste.
pub fn pasted(text: Str) -> Text { "\x1b[200~{text}\x1b[201~" }

// Returns the keys that add these lines as touches.
pub fn keys_to_type(lines: [Str]) -> Text { lines.map(line => "a{line}\r").join("") }

// Returns the keys that add these touches.
pub fn keys_to_add(poses: [Pose], format: Format = :rpy) -> Text {
  poses.map(pose => "a{shown_in(format, pose)}\r").join("")
}

pub fn keys_to_correct(line: Str) -> Text { "e{clear_line}{line}\r" }

pub const keys_to_check = "c{exact_check_line}\r"

// Returns the keys that enter `robot.checked_record`.
pub fn keys_to_touch_and_check(format: Format = :rpy) -> Text {
  "{keys_to_add(varied_touches(), format)}c{shown_in(format, good_check())}\r"
}

// The same, after a first touch that slipped by 2.5 mm.
pub fn keys_with_suspect() -> Text {
  keys_to_add([touch(170, 10, -20, vec3(0.0, 0.0, 2.5))]) + keys_to_touch_and_check()
}
