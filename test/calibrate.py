#!/usr/bin/env python3
"""Calibrates a simulated robot through the built program, and compares the file that it writes
with a least-squares solution that's worked out here in another way."""
import json
import math
import os
import random
import subprocess
import sys
import tempfile
from fractions import Fraction

sys.dont_write_bytecode = True
from terminal import CLEAR_LINE, ESCAPE, Wizard

POINT = (600, 100, 50)
FIELDS = ("x", "y", "z", "roll", "pitch", "yaw")
rng = random.Random(1)


def rotation(roll, pitch, yaw):
    """Rz(yaw) Ry(pitch) Rx(roll), by rows."""
    (sr, cr), (sp, cp), (sy, cy) = (
        (math.sin(math.radians(angle)), math.cos(math.radians(angle))) for angle in (roll, pitch, yaw)
    )
    return [
        [cy * cp, cy * sp * sr - sy * cr, cy * sp * cr + sy * sr],
        [sy * cp, sy * sp * sr + cy * cr, sy * sp * cr - cy * sr],
        [-sp, cp * sr, cp * cr],
    ]


def touch(tip, angles, slip=0):
    """A pose that puts the tip near the point, as a careful person would."""
    reach = [sum(r * t for r, t in zip(row, tip)) for row in rotation(*angles)]
    return [round(p - r + slip + rng.gauss(0, 0.1), 3) for p, r in zip(POINT, reach)] + list(angles)


def least_squares(poses):
    """Solves R tip - point = -position for all six unknowns, by exact elimination.
    Returns the tip and the point."""
    rows = [
        row + [-(axis == other) for other in range(3)] + [-pose[axis]]
        for pose in poses
        for axis, row in enumerate(rotation(*pose[3:]))
    ]
    system = [[Fraction(math.fsum(row[i] * row[j] for row in rows)) for j in range(7)] for i in range(6)]
    for i in range(6):
        system[i] = [value / system[i][i] for value in system[i]]
        for other in set(range(6)) - {i}:
            system[other] = [a - system[other][i] * b for a, b in zip(system[other], system[i])]
    unknowns = [float(row[6]) for row in system]
    return unknowns[:3], unknowns[3:]


def error(pose, tip, point):
    reach = [sum(r * t for r, t in zip(row, tip)) for row in rotation(*pose[3:])]
    return math.dist([p + r for p, r in zip(pose, reach)], point)


def in_format(name, pose):
    """The pose's numbers by their names, in that robot's order. Its turn must be under 180°."""
    x, y, z, roll, pitch, yaw = pose
    m = rotation(roll, pitch, yaw)
    qw = math.sqrt(1 + m[0][0] + m[1][1] + m[2][2]) / 2
    qx, qy, qz = ((m[i][j] - m[j][i]) / (4 * qw) for i, j in ((2, 1), (0, 2), (1, 0)))
    sine = math.hypot(qx, qy, qz)
    scale = 2 * math.atan2(sine, qw) / sine if sine else 0
    metres = dict(x=x / 1000, y=y / 1000, z=z / 1000)
    numbers = {
        "kuka": dict(x=x, y=y, z=z, a=yaw, b=pitch, c=roll),
        "abb": dict(x=x, y=y, z=z, qw=qw, qx=qx, qy=qy, qz=qz),
        "ros": dict(metres, qx=qx, qy=qy, qz=qz, qw=qw),
        "ur": dict(metres, rx=qx * scale, ry=qy * scale, rz=qz * scale),
    }[name]
    return {field: round(number, 9) for field, number in numbers.items()}


def plant_touches(path, poses, name="rpy"):
    """Makes them the touches of the file's attempt, and returns them as they're written.
    Those in rpy name no format, as in an older file, so that reading those is tested too."""
    if name == "rpy":
        touches = [{"pose": dict(zip(FIELDS, pose)), "is_excluded": False} for pose in poses]
    else:
        touches = [
            {"stet_version": 2, "pose": {"format": name, **in_format(name, pose)}, "is_excluded": False}
            for pose in poses
        ]

    logbook = {"calibrations": [], "abandoned": [], "in_progress": {"checks": []}}
    if os.path.exists(path):
        with open(path) as file:
            logbook = json.load(file)
    logbook["in_progress"]["touches"] = touches
    with open(path, "w") as file:
        json.dump(logbook, file)
    return touches


def typed(key, pose):
    return key + " ".join(map(str, pose)) + "\r"


def check_and_save(wizard, tip, slip=0):
    """Returns the checking touch."""
    check = touch(tip, (150, 20, 120), slip)
    wizard.press(typed("c", check), "The check passed")
    wizard.press("s", "Save this calibration?")
    wizard.press("y", "Saved calibration")
    return check


def latest_calibration(path, fitted, check):
    """Returns it, after working out each of its figures again."""
    with open(path) as file:
        *earlier, latest = json.load(file)["calibrations"]
    tip, point = least_squares(fitted)
    rms_error = math.sqrt(math.fsum(error(pose, tip, point) ** 2 for pose in fitted) / len(fitted))
    assert math.dist(xyz(latest["tip"]), tip) < 1e-4, latest["tip"]
    assert abs(latest["rms_error"] - rms_error) < 1e-4, latest["rms_error"]
    assert abs(latest["check_error"] - error(check, tip, point)) < 1e-4, latest["check_error"]

    change = latest.get("change_from_previous")
    if earlier:
        moved = [now - before for now, before in zip(xyz(latest["tip"]), xyz(earlier[-1]["tip"]))]
        assert math.dist(xyz(change), moved) < 1e-9, change
        assert abs(change["distance"] - math.hypot(*moved)) < 1e-4, change
    else:
        assert change is None, change
    return latest


def xyz(saved):
    return [saved[axis] for axis in "xyz"]


def first_calibration(path):
    tip = (12, -34, 156)
    twists = [touch(tip, (180, 0, yaw)) for yaw in (0, 40, 80, -60)]
    tilts = [touch(tip, angles) for angles in ((140, 0, 0), (180, 40, 60), (-140, 0, -60))]
    slipped = touch(tip, (180, -40, 0), slip=4)
    with Wizard(path) as wizard:
        wizard.press("".join(typed("a", pose) for pose in twists), "the tip is undetermined")
        wizard.press("s", "Nothing can be saved")
        wizard.press("".join(typed("a", pose) for pose in tilts + [slipped]), "Touch 8 looks wrong")
        wizard.press("x", "excluded")
        check = check_and_save(wizard, tip)
        wizard.quit()

    saved = latest_calibration(path, twists + tilts, check)
    pose = {"format": "rpy", **dict(zip(FIELDS, slipped))}
    excluded = {"stet_version": 2, "pose": pose, "is_excluded": True, "replaced": []}
    assert saved["record"]["touches"][7] == excluded


def second_calibration_from_many_touches(path):
    """The program has no limit on touches. This is far more than anyone would type."""
    tip = (15, -34, 152)
    poses = [touch(tip, [rng.randint(-60, 60) for _ in range(3)]) for _ in range(10_000)]
    plant_touches(path, poses)

    with Wizard(path) as wizard:
        check = check_and_save(wizard, tip)
        wizard.quit()

    assert abs(latest_calibration(path, poses, check)["change_from_previous"]["distance"] - 5) < 0.5


def two_more_in_one_run(path):
    """The second is only saved if the first, with its time from the real clock, reads back the same."""
    directions = ((180, 0, 0), (140, 0, 0), (180, 40, 60), (-140, 0, -60), (180, -40, 0))
    with Wizard(path, "--tolerance", "3.5") as wizard:
        for tip in ((20, -30, 140), (-5, 8, 210)):
            poses = [touch(tip, angles) for angles in directions]
            wizard.press("".join(typed("a", pose) for pose in poses), "varied enough")
            check = check_and_save(wizard, tip, slip=1.2)
            saved = latest_calibration(path, poses, check)
            assert saved["tolerance"] == 3.5 and saved["check_error"] > 1
            wizard.press(ESCAPE, "The saved tip is")
        wizard.quit()


def one_in_each_other_format(path, count=1000):
    for name, tip in (("kuka", (1, 2, 90)), ("abb", (-7, 0, 60)), ("ros", (0, 40, 5)), ("ur", (9, 9, -80))):
        poses = [touch(tip, [rng.randint(-60, 60) for _ in range(3)]) for _ in range(count)]
        touches = plant_touches(path, poses, name)

        check = touch(tip, (150, 20, 120))
        with Wizard(path, "--format", name) as wizard:
            wizard.press(typed("c", in_format(name, check).values()) + "sy", "Saved calibration")
            wizard.quit()

        saved = latest_calibration(path, poses, check)
        assert saved["record"]["touches"] == [{**each, "replaced": []} for each in touches]
        assert saved["record"]["checks"][0]["pose"] == {"format": name, **in_format(name, check)}
        printed = subprocess.check_output([os.environ["PROGRAM"], path, "--print", "--format", "abb"])
        assert json.loads(printed) == xyz(saved["tip"])


def a_tip_that_cannot_be_printed(path):
    with open("/dev/full", "w") as full:
        run = subprocess.run([os.environ["PROGRAM"], path, "--print"], stdout=full, stderr=subprocess.PIPE)
    assert run.returncode == 101, run


def a_correction_among_many_touches(path):
    tip = (12, -34, 156)
    poses = [touch(tip, [rng.randint(-60, 60) for _ in range(3)]) for _ in range(10_000)]
    typo = [poses[0][0] + 900] + poses[0][1:]
    plant_touches(path, [typo] + poses[1:])

    with Wizard(path) as wizard:
        wizard.press(typed("e" + CLEAR_LINE, poses[0]), "corrected")
        check = check_and_save(wizard, tip)
        wizard.quit()

    saved = latest_calibration(path, poses, check)["record"]["touches"]
    assert [[each["pose"][field] for field in FIELDS] for each in saved] == poses
    assert saved[0]["replaced"] == [{"format": "rpy", **dict(zip(FIELDS, typo))}]


def a_moved_point_among_many_touches(path):
    """A great many look wrong, and the table still has rows."""
    directions = [[rng.randint(-60, 60) for _ in range(3)] for _ in range(10_000)]
    plant_touches(path, [touch((12, -34, 156), angles, 3 * (index % 2)) for index, angles in enumerate(directions)])
    with Wizard(path) as wizard:
        wizard.press("", "touches look wrong. No one touch explains the errors")
        wizard.press("x", "excluded")
        wizard.press("", "RMS error 2.6")
        wizard.quit()


with tempfile.TemporaryDirectory() as folder:
    first_calibration(f"{folder}/tool.json")
    second_calibration_from_many_touches(f"{folder}/tool.json")
    two_more_in_one_run(f"{folder}/tool.json")
    one_in_each_other_format(f"{folder}/tool.json")
    a_tip_that_cannot_be_printed(f"{folder}/tool.json")
    a_correction_among_many_touches(f"{folder}/corrected.json")
    a_moved_point_among_many_touches(f"{folder}/moved.json")
