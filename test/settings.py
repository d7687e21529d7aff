#!/usr/bin/env python3
"""Starts the built server without each of its required settings."""
import os
import subprocess

from telescope import SETTINGS

for missing in ["LONGITUDE", "TIME_ZONE", "RECEIVER_TOKENS", "MEMBER_TOKENS"]:
    others = {name: value for name, value in (os.environ | SETTINGS).items() if name != missing}
    ended = subprocess.run([os.environ["PROGRAM"]], env=others, capture_output=True, text=True, timeout=30)
    assert ended.returncode != 0 and missing in ended.stderr, ended
    assert os.listdir() == [], f"without {missing}, it made {os.listdir()}"
