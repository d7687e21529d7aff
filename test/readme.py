#!/usr/bin/env python3
"""Runs README.md's example with the built server and a free port, and compares what it prints."""
import os
import re
import signal
import subprocess
from pathlib import Path

readme = (Path(__file__).resolve().parent.parent / "README.md").read_text()
[example] = re.findall(r"```sh\nstet build\n(.*?)```", readme, re.DOTALL)
[shown] = re.findall(r"```text\n(.*?)```", readme, re.DOTALL)
example = example.replace("tmp/main", '"$PROGRAM"').replace(":8080", ":$PORT")

with subprocess.Popen(["sh", "-c", example], stdout=subprocess.PIPE, text=True, start_new_session=True) as shell:
    try:
        printed, _ = shell.communicate(timeout=120)
    except subprocess.TimeoutExpired:
        os.killpg(shell.pid, signal.SIGKILL)
        raise

assert shown in printed and "'verdict': 'sky'" in shown, printed
