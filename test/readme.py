#!/usr/bin/env python3
"""README.md's example runs as it's shown, from starting a command to restoring it."""
import os
import re
import textwrap
from desk import (
    HOME, Terminal, Tmux, arguments, contents, end_session, expect, install, processes, variables,
    wait_for, wait_until,
)

readme = contents(f"{os.path.dirname(__file__)}/../README.md").decode()
example = readme.split("## An example\n")[1].split("\n## ")[0]
start, recording, shown, restoring = [
    textwrap.dedent(block).strip() for block in re.findall(r"(?m)^    .*\n(?:\n?    .*\n)*", example)
]

install()
tmux = Tmux()
work = Terminal()
work.start(start, "tail")
wait_for(work.pid, "sleep")
Terminal().run(recording)
expect(contents("plan.sh").decode(), shown.replace("8866", str(work.pid)).replace("/home/ada", HOME))

end_session(work.pid)
Terminal(**{**tmux.environment, "TERM": "xterm"}).type(restoring)
wait_until(tmux.sessions, "the plan to open")
wait_until(lambda: tmux.ask("list-clients", "-F", "#S") == "sim\n", "tmux to attach")
[window] = tmux.windows()
[tail] = wait_for(window.pid, "tail")
assert arguments(tail) == [b"tail", b"-f", b"sim.log"] and variables(tail, "SEED") == ["4"]
assert os.readlink(f"/proc/{tail}/cwd") == f"{HOME}/sim"
assert sorted(name for _, name, _ in processes(window.pid)) == ["bash", "tail"]
