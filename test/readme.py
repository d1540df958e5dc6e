#!/usr/bin/env python3
# Runs README.md's example through the built program, $PROGRAM, and checks that it prints what's shown.
import re
import subprocess
from pathlib import Path

readme = (Path(__file__).resolve().parent.parent / "README.md").read_text()
command, shown = (re.search(f"```{kind}\n(.*?)```", readme, re.S)[1] for kind in ["sh", "json"])
printed = subprocess.check_output(command.replace("tmp/main", '"$PROGRAM"'), shell=True, text=True)
assert printed == shown, printed
