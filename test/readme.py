#!/usr/bin/env python3
"""Runs README.md's examples. Each has to succeed, and the first has to print the report that's shown."""
import os, pathlib, re, shlex, subprocess

project = pathlib.Path(__file__).resolve().parent.parent
readme = (project / "README.md").read_text()
os.symlink(project / "example", "example")

commands = "".join(re.findall(r"```sh\n(.*?)```", readme, re.DOTALL)).replace("\\\n", "").splitlines()
reports = []
for command in commands:
    if command != "stet build":
        words = [os.environ["PROGRAM"] if word == "tmp/main" else word for word in shlex.split(command)]
        reports.append(subprocess.run(words, stdout=subprocess.PIPE, text=True, check=True).stdout)

assert len(reports) == 3, commands
assert f"```text\n{reports[0]}```" in readme, reports[0]
