#!/usr/bin/env python3
"""Types into the built program, and checks the file that it writes."""
import json
import sys
import tempfile

sys.dont_write_bytecode = True
from terminal import Wizard

with tempfile.TemporaryDirectory() as folder:
    path = f"{folder}/tool.json"
    with Wizard(path) as wizard:
        wizard.press("a500 0 300 180 0 0\r", "You have 1")
        wizard.quit()

    with open(path) as file:
        assert json.load(file)["in_progress"]["touches"][0]["pose"]["x"] == 500
