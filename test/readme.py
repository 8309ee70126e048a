#!/usr/bin/env python3
"""Checks that the built program, $PROGRAM, prints what README.md's example shows."""
import os
import pathlib
import re
import subprocess

PROJECT = pathlib.Path(__file__).resolve().parent.parent

readme = (PROJECT / "README.md").read_text(encoding="utf-8")
examples = re.findall(r"```console\n\$ tmp/main (.*?)\n(.*?)```", readme, re.DOTALL)
assert len(examples) == 3, examples
for arguments, shown in examples:
    result = subprocess.run([os.environ["PROGRAM"], *arguments.split()], cwd=PROJECT, check=True,
                            capture_output=True, text=True)
    assert (result.stdout, result.stderr) == (shown, ""), result
