import sim
import system { FakeDisk }
import tasks
import ./calibration
import ./old_files
import ./parser
import ./pose { Pose, Rpy }
import ./robot { good_check, rpy_of, varied_touches }

with Fs, Disk, FileInfo, FileControl = FakeDisk.new()

const file: Path = "tool.json"

fn act(seen: Logbook, action: Action) -> Logbook { commit(file, seen, action, Preferences {}) }

fn calibrated() -> Logbook {
  var book = load(file)
  for pose in varied_touches() { book = act(book, :add_touch(pose)) }
  book = act(book, :set_excluded(0, true))
  book = act(book, :add_check(good_check()))
  act(book, :calibrate(1, Moment.from_ms(0)))
}

test "the file holds each change, with the excluded touch and the comparison" {
  _ = calibrated()
  book = calibrated()
  expect load(file) == book

  latest = json.parse(io.read(file))
  expect latest.at("calibrations").item(1).at("tip").at("z").float() == 156.0
  expect latest.at("calibrations").item(1).at("change_from_previous").at("distance").float() == 0.0
  expect latest.at("calibrations")
    .item(1)
    .at("record")
    .at("touches")
    .item(0)
    .at("is_excluded")
    .bool()
}

test "an action that was chosen from an old view of the file is refused" {
  first = act(Logbook.new(), :add_touch(varied_touches()[0]))
  expect act(Logbook.new(), :add_touch(varied_touches()[1])) fails Outdated { latest: _ }
  expect load(file) == first
}

test "a run that has missed a whole calibration can't overwrite it" {
  book = calibrated()
  expect book.in_progress == Logbook.new().in_progress
  expect act(Logbook.new(), :add_touch(good_check())) fails Outdated { latest: _ }
  expect load(file) == book
}

test "of three runs that act on the same view at once, just one is told it's saved, and it is" {
  seen = calibrated()
  results = simulate(only: [], () => tasks.map(varied_touches()[..3], pose => {
    some(act(seen, :add_touch(pose))) catch Outdated(_) { none }
  }))

  expect results.filter_map(result => result) == [load(file)]
}

test "a file that's damaged, or from a newer version, is never overwritten" {
  book = calibrated()
  saved = io.read_text(file)
  damaged =
    each("", saved.first_bytes(200), saved.replace(`"abandoned"`, `"notes": 1, "abandoned"`))
  io.save(file, damaged)
  expect load(file) fails json.Error { .. }
  expect act(book, :start_over) fails json.Error { .. }
  expect io.read_text(file) == damaged
}

fn saved_touch(pose: Pose) -> Text {
  `{"stet_version":2,"is_excluded":false,"pose":` + json.encode(pose) + "}"
}

test "a file whose checking touch has been copied into the fit is refused" {
  book = act(load(file), :add_check(good_check()))
  copied = `"touches":[` + saved_touch(good_check()) + "]"
  io.save(file, json.encode(book).replace(`"touches":[]`, copied))
  expect load(file) fails json.Error { .. }
}

test "a file that already has one pose in two spellings can still be used" {
  first = varied_touches()[0]
  book = act(load(file), :add_touch(first))
  again = `"touches":[` + saved_touch(:rpy(Rpy { ..rpy_of(first), roll: -180 })) + ","
  io.save(file, json.encode(book).replace(`"touches":[`, again))
  expect act(load(file), :set_excluded(0, true)).in_progress.fitted_poses() == [first]
}

test "after a crash, a disk fault or a power cut, the file is the old logbook or the new one" {
  var before = calibrated()
  for pose in varied_touches() { before = act(before, :add_touch(pose)) }
  before = act(before, :add_check(good_check()))
  save: Action = :calibrate(1, Moment.from_ms(0))
  var after = copy before
  after.apply(save)

  was_reported_saved = simulate(() => sim.with_crashes(() => {
    _ = act(before, save) catch _ { return false }
    true
  }))

  Disk.restart(Sim.below(9))
  expect load(file) == after or (load(file) == before and not was_reported_saved)
}

test "an older file's poses are rpy and give the same results, also once it's written again" {
  io.save(file, old_files.before_formats)
  book = load(file)
  expect book.in_progress.fitted_poses() == [varied_touches()[0]]
  saved = book.calibrations[0]
  expect calibration.conclude(saved.record, 1, none, saved.made_at) == saved

  _ = act(book, :start_over)
  expect load(file).calibrations == [saved] and load(file).abandoned == [book.in_progress]
}

fn kuka_touch() -> Pose { parser.parse("588 66 206 0 0 180", :kuka) }

test "a pose isn't refused for the format of an attempt that has ended since" {
  seen = act(load(file), :add_touch(kuka_touch()))
  expect act(seen, :add_touch(good_check())) fails Refusal.other_format(:kuka)
  _ = act(seen, :start_over)
  expect act(seen, :add_touch(good_check())) fails Outdated { latest: _ }
}

test "a file that has two formats in one attempt is refused" {
  book = act(load(file), :add_check(good_check()))
  mixed = `"touches":[` + saved_touch(kuka_touch()) + "]"
  io.save(file, json.encode(book).replace(`"touches":[]`, mixed))
  expect load(file) fails json.Error { .. }
}

test "a file with a quaternion that couldn't have been typed is refused" {
  book = act(load(file), :add_touch(parser.parse("0 0 0 1 0 0 0", each(:abb, :ros))))
  io.save(file, json.encode(book).replace("1.000000000", each("0", "2", "9000000000")))
  expect load(file) fails json.Error { .. }
}

test "an older file's check still counts, but not while a touch in its fit is corrected" {
  io.save(file, old_files.before_corrections)
  save: Action = :calibrate(1, Moment.from_ms(0))
  if each(false, true) {
    _ = act(load(file), :correct(0, parser.parse("588.1 66 206 0 0 180", :kuka)))
    expect act(load(file), save) fails calibration.NotReady { verdict: :needs_check }
    _ = act(load(file), :correct(0, kuka_touch()))
  }

  expect act(load(file), save).calibrations[0].tip == calibration.Offset { x: 12, y: -34, z: 156 }
}
