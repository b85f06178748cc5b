#!/usr/bin/env python3
"""Runs the `sh` blocks of README.md against the built server, and expects what its `text` blocks show."""
import os
import re
import shutil
import subprocess
from pathlib import Path

from support.server import running_server

PROJECT = Path(__file__).parent.parent


def blocks(language):
    readme = (PROJECT / "README.md").read_text()
    return "".join(re.findall(f"```{language}\n(.*?)```", readme, re.DOTALL))


os.mkdir("tmp")
shutil.copy(PROJECT / "example.csv", ".")
commands = blocks("sh").replace(":8080", ":" + os.environ["PORT"])
with running_server():
    printed = subprocess.check_output(["sh", "-ec", commands], text=True, timeout=60)
assert printed and printed == blocks("text"), printed
