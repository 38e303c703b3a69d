// What earlier releases of the wizard wrote, with less white space.

// The calibration from README.md, and one more touch, from a wizard that only had rpy.
pub const before_formats = `
  {"calibrations": [{
    "made_at": "2027-01-07T22:23:56.195076Z", "tip": {"x": 11.926, "y": -34.1116, "z": 155.7711},
    "rms_error": 0.1069, "check_error": 0.2698, "tolerance": 1, "record": {"touches": [
      {"pose": {"x": 588.1, "y": 66.1, "z": 206, "roll": 180, "pitch": 0, "yaw": 0}, "is_excluded": false},
      {"pose": {"x": 674.9, "y": 161.8, "z": 177.2, "roll": 180, "pitch": 40, "yaw": 60}, "is_excluded": false},
      {"pose": {"x": 515.7, "y": 177.7, "z": 161.8, "roll": 180, "pitch": -40, "yaw": -60}, "is_excluded": false},
      {"pose": {"x": 484.6, "y": 47.3, "z": 147.6, "roll": -140, "pitch": 0, "yaw": -60}, "is_excluded": false},
      {"pose": {"x": 532.7, "y": 129.7, "z": 194.2, "roll": 140, "pitch": 0, "yaw": 60}, "is_excluded": true},
      {"pose": {"x": 529.8, "y": 126.8, "z": 191.6, "roll": 140, "pitch": 0, "yaw": 60}, "is_excluded": false}
    ], "checks": [
      {"pose": {"x": 574.7, "y": -11.8, "z": 161.9, "roll": 180, "pitch": -40, "yaw": 60},
        "of_touches": [1, 2, 3, 4, 6]}
    ]}
  }], "abandoned": [], "in_progress": {"touches": [
    {"pose": {"x": 588, "y": 66, "z": 206, "roll": 180, "pitch": 0, "yaw": 0}, "is_excluded": false}
  ], "checks": []}}
  `

// Four touches and a passed check, from a wizard that couldn't correct a touch.
pub const before_corrections = `
  {"calibrations": [], "abandoned": [], "in_progress": {"touches": [
    {"stet_version": 2, "pose": {"format": "kuka", "x": 588, "y": 66, "z": 206, "a": 0, "b": 0, "c": 180}, "is_excluded": false},
    {"stet_version": 2, "pose": {"format": "kuka", "x": 588, "y": 256, "z": 84, "a": 0, "b": 0, "c": 90}, "is_excluded": false},
    {"stet_version": 2, "pose": {"format": "kuka", "x": 756, "y": 66, "z": 62, "a": 0, "b": 90, "c": 180}, "is_excluded": false},
    {"stet_version": 2, "pose": {"format": "kuka", "x": 634, "y": 88, "z": 206, "a": 90, "b": 0, "c": 180}, "is_excluded": false}
  ], "checks": [
    {"stet_version": 2, "pose": {"format": "kuka", "x": 444, "y": 66, "z": 38, "a": 0, "b": -90, "c": 180},
      "of_touches": [1, 2, 3, 4]}
  ]}, "preferences": {"format": "kuka", "tolerance": 0.5}}
  `

// Touches whose tip is (3, 0, 3.9), and a passed check, from a wizard that had no shortest tip.
pub const short_record = `
  {"touches": [
    {"pose": {"x": 597, "y": 100, "z": 53.9, "roll": 180, "pitch": 0, "yaw": 0}, "is_excluded": false},
    {"pose": {"x": 597, "y": 103.9, "z": 50, "roll": 90, "pitch": 0, "yaw": 0}, "is_excluded": false},
    {"pose": {"x": 603.9, "y": 100, "z": 53, "roll": 180, "pitch": 90, "yaw": 0}, "is_excluded": false},
    {"pose": {"x": 600, "y": 97, "z": 53.9, "roll": 180, "pitch": 0, "yaw": 90}, "is_excluded": false}
  ], "checks": [
    {"pose": {"x": 596.1, "y": 100, "z": 47, "roll": 180, "pitch": -90, "yaw": 0},
      "of_touches": [1, 2, 3, 4]}
  ]}
  `

pub fn short_calibration() -> Text {
  start = `
    {"abandoned": [], "in_progress": {"touches": [], "checks": []}, "calibrations": [{
      "made_at": "2027-01-07T09:00:00Z", "tip": {"x": 3, "y": 0, "z": 3.9}, "rms_error": 0,
      "check_error": 0, "tolerance": 1, "record":
    `

  start + short_record + "}]}"
}

// The last touch is 0.01 mm from the one before, from a wizard that only refused exact repeats.
pub const near_repeat = `
  {"calibrations": [], "abandoned": [], "in_progress": {"touches": [
    {"stet_version": 2, "pose": {"format": "rpy", "x": 588, "y": 66, "z": 206, "roll": 180, "pitch": 0, "yaw": 0}, "is_excluded": false, "replaced": []},
    {"stet_version": 2, "pose": {"format": "rpy", "x": 634, "y": 88, "z": 206, "roll": 180, "pitch": 0, "yaw": 90}, "is_excluded": false, "replaced": []},
    {"stet_version": 2, "pose": {"format": "rpy", "x": 612, "y": 134, "z": 206, "roll": 180, "pitch": 0, "yaw": 180}, "is_excluded": false, "replaced": []},
    {"stet_version": 2, "pose": {"format": "rpy", "x": 588, "y": 276, "z": 64, "roll": 90, "pitch": 0, "yaw": 0}, "is_excluded": false, "replaced": []},
    {"stet_version": 2, "pose": {"format": "rpy", "x": 588.01, "y": 276, "z": 64, "roll": 90, "pitch": 0, "yaw": 0}, "is_excluded": false, "replaced": []}
  ], "checks": []}, "preferences": {"format": "rpy", "tolerance": 1}}
  `
