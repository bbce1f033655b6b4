#!/usr/bin/env python3
"""Runs each shell example of README.md in a copy of the project, and checks the output that's shown."""
import pathlib
import re
import shutil
import subprocess

project = pathlib.Path(__file__).parent.parent
for folder in "src", "examples":
    shutil.copytree(project / folder, f"project/{folder}")
shutil.copy(project / "package.stet", "project")

readme = (project / "README.md").read_text(encoding="utf-8")
examples = re.findall(r"```sh\n(.*?)```.*?```text\n(.*?)```", readme, re.DOTALL)
assert len(examples) == 2
for commands, shown in examples:
    run = subprocess.run(["sh", "-euc", commands], cwd="project", stdout=subprocess.PIPE, text=True, check=True)
    # What stet itself prints comes first, so this starts from the first line that's shown.
    assert run.stdout[run.stdout.index(shown.splitlines()[0]):] == shown, run.stdout
