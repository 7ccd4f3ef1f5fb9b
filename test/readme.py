#!/usr/bin/env -S python3 -B
"""Runs README.md's examples in order, and compares each one's last output with what's shown."""
import os
import pathlib
import re
import subprocess

readme = (pathlib.Path(__file__).parent.parent / "README.md").read_text(encoding="utf-8")
blocks = re.findall(r"^```(\w+)\n(.*?)^```$", readme, re.MULTILINE | re.DOTALL)
examples = [
    (commands.splitlines(), shown)
    for (kind, commands), (next_kind, shown) in zip(blocks, blocks[1:])
    if (kind, next_kind) == ("sh", "text")
]

# Only the first block of commands, which builds the program, is shown with no output.
assert examples and len(examples) == [kind for kind, _ in blocks].count("sh") - 1

os.symlink(os.environ["PROGRAM"], "both")
os.environ["PATH"] = os.getcwd() + os.pathsep + os.environ["PATH"]
for commands, shown in examples:
    for command in commands:
        printed = subprocess.run(command, shell=True, check=True, stdout=subprocess.PIPE, encoding="utf-8").stdout
    assert printed == shown, f"{command} printed:\n{printed}"
