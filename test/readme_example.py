#!/usr/bin/env python3
# Runs each command that README.md shows after a `$`, and compares what it prints with what's shown.
import os
import pathlib
import re
import shlex
import subprocess

project = pathlib.Path(__file__).resolve().parent.parent
examples = re.findall(
    r"^    \$ ((?:.*\\\n)*.*)\n((?:    [^$].*\n)*)", (project / "README.md").read_text(), re.MULTILINE
)
assert len(examples) >= 5, examples

# This folder stands in for a checkout in which the tool has been built.
os.symlink(project / "test", "test")
os.mkdir("out")
os.symlink(os.environ["PROGRAM"], "out/fouling")
os.environ["XDG_STATE_HOME"] = os.path.abspath("state")

servers = []
try:
    for command, shown in examples:
        words = shlex.split(command.replace("\\\n", "").replace(":8080", f":{os.environ['PORT']}"))
        if words[0] == "stet":
            continue
        if words[-1] == "&":
            servers.append(subprocess.Popen(words[:-1]))
            continue
        printed = subprocess.run(words, stdout=subprocess.PIPE, text=True, check=True).stdout
        assert printed == re.sub(r"(?m)^    ", "", shown), (command, printed)
finally:
    for server in servers:
        server.kill()
        server.wait()
