#!/usr/bin/env python3
"""The whole plan needs tmux, and opens bash windows if her shell is neither bash nor zsh."""
import os
import subprocess
from desk import HOME, Terminal, Tmux, read, record, wait_for

tmux = Tmux()
before = Terminal("sim")
before.start("sleep 700", "sleep")
record(before, safe=["sleep"])

os.mkdir("empty")
without_tmux = {**tmux.environment, "PATH": f"{HOME}/empty"}
result = subprocess.run(["/bin/bash", "plan.sh"], env=without_tmux, capture_output=True, text=True)
assert (result.returncode, result.stderr) == (1, "This needs tmux. See the top of the file.\n"), result

tmux.environment["SHELL"] = "/bin/dash"
[window] = tmux.open()
[sleep] = wait_for(window.pid, "sleep")
assert read(window.pid, "comm") == b"bash\n" and int(read(sleep, "stat").split()[3]) == window.pid
