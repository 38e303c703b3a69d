#!/usr/bin/env python3
"""Calibrates a simulated robot through the built program, and compares the file that it writes
with a least-squares solution that's worked out here in another way."""
import json
import math
import random
import sys
import tempfile
from fractions import Fraction

sys.dont_write_bytecode = True
from terminal import Wizard

POINT = (600, 100, 50)
FIELDS = ("x", "y", "z", "roll", "pitch", "yaw")
rng = random.Random(1)


def rotation(roll, pitch, yaw):
    """Rz(yaw) Ry(pitch) Rx(roll), by rows."""
    (sr, cr), (sp, cp), (sy, cy) = (
        (math.sin(math.radians(angle)), math.cos(math.radians(angle))) for angle in (roll, pitch, yaw)
    )
    return [
        [cy * cp, cy * sp * sr - sy * cr, cy * sp * cr + sy * sr],
        [sy * cp, sy * sp * sr + cy * cr, sy * sp * cr - cy * sr],
        [-sp, cp * sr, cp * cr],
    ]


def touch(tip, angles, slip=0):
    """A pose that puts the tip near the point, as a careful person would."""
    reach = [sum(r * t for r, t in zip(row, tip)) for row in rotation(*angles)]
    return [round(p - r + slip + rng.gauss(0, 0.1), 3) for p, r in zip(POINT, reach)] + list(angles)


def least_squares(poses):
    """Solves R tip - point = -position for all six unknowns, by exact elimination."""
    rows = [
        row + [-(axis == other) for other in range(3)] + [-pose[axis]]
        for pose in poses
        for axis, row in enumerate(rotation(*pose[3:]))
    ]
    system = [[Fraction(math.fsum(row[i] * row[j] for row in rows)) for j in range(7)] for i in range(6)]
    for i in range(6):
        system[i] = [value / system[i][i] for value in system[i]]
        for other in set(range(6)) - {i}:
            system[other] = [a - system[other][i] * b for a, b in zip(system[other], system[i])]
    return [float(system[i][6]) for i in range(3)]


def typed(key, pose):
    return key + " ".join(map(str, pose)) + "\r"


def check_and_save(wizard, tip):
    wizard.press(typed("c", touch(tip, (150, 20, 120))), "The check passed")
    wizard.press("s", "Save this calibration?")
    wizard.press("y", "Saved calibration")
    wizard.quit()


def latest_calibration(path, fitted):
    with open(path) as file:
        latest = json.load(file)["calibrations"][-1]
    assert math.dist([latest["tip"][axis] for axis in "xyz"], least_squares(fitted)) < 1e-4, latest["tip"]
    return latest


def first_calibration(path):
    tip = (12, -34, 156)
    twists = [touch(tip, (180, 0, yaw)) for yaw in (0, 40, 80, -60)]
    tilts = [touch(tip, angles) for angles in ((140, 0, 0), (180, 40, 60), (-140, 0, -60))]
    slipped = touch(tip, (180, -40, 0), slip=4)
    with Wizard(path) as wizard:
        wizard.press("".join(typed("a", pose) for pose in twists), "the tip is undetermined")
        wizard.press("s", "Nothing can be saved")
        wizard.press("".join(typed("a", pose) for pose in tilts + [slipped]), "Touch 8 looks wrong")
        wizard.press("x", "excluded")
        check_and_save(wizard, tip)

    saved = latest_calibration(path, twists + tilts)
    assert saved["record"]["touches"][7] == {"pose": dict(zip(FIELDS, slipped)), "is_excluded": True}


def second_calibration_from_many_touches(path):
    """The program has no limit on touches. This is far more than anyone would type."""
    tip = (15, -34, 152)
    poses = [touch(tip, [rng.randint(-60, 60) for _ in range(3)]) for _ in range(10_000)]
    with open(path) as file:
        logbook = json.load(file)
    logbook["in_progress"]["touches"] = [
        {"pose": dict(zip(FIELDS, pose)), "is_excluded": False} for pose in poses
    ]
    with open(path, "w") as file:
        json.dump(logbook, file)

    with Wizard(path) as wizard:
        check_and_save(wizard, tip)

    assert abs(latest_calibration(path, poses)["change_from_previous"]["distance"] - 5) < 0.5


with tempfile.TemporaryDirectory() as folder:
    first_calibration(f"{folder}/tool.json")
    second_calibration_from_many_touches(f"{folder}/tool.json")
