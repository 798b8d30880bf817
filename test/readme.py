#!/usr/bin/env python3
# Runs README.md's examples. An indented block is a command, and each plain fenced block has lines
# that the command before it has to print.
import pathlib
import re
import subprocess

top = pathlib.Path(__file__).parent / ".."
blocks = re.findall(
    r"^((?:    .*\n)+)|^```(\w*)\n((?:.*\n)*?)```$", (top / "README.md").read_text(), re.MULTILINE
)

checked = 0
for indented, language, shown in blocks:
    if indented:
        # The program is built already.
        command = indented.replace("stet build -o tmp/carp-pond", "")
        command = command.replace("tmp/carp-pond", '"$PROGRAM"')
        run = subprocess.run(command, shell=True, cwd=top, text=True, capture_output=True)
        assert run.returncode in (0, 1) and not run.stderr, (command, run.stderr)
    elif not language:
        assert f"\n{shown}" in f"\n{run.stdout}", (command, shown, run.stdout)
        checked += 1

assert checked > 0
