#!/usr/bin/env python3
# Runs README.md's examples in order, and checks that each prints what the page shows after it.
import pathlib
import re
import subprocess

page = (pathlib.Path(__file__).resolve().parent.parent / "README.md").read_text()
blocks = re.findall(r"^```(\w*)\n(.*?)^```$", page, re.DOTALL | re.MULTILINE)
assert blocks

for language, text in blocks:
    if language == "sh":
        for command in text.splitlines():
            script = f'papers() {{ "$PROGRAM" "$@"; }}\n{command}'
            result = subprocess.run(["bash", "-c", script], capture_output=True, text=True)
            assert (result.returncode, result.stderr) == (0, ""), (command, result.stderr)
    else:
        assert result.stdout == text, (command, result.stdout)
