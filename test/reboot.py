#!/usr/bin/env python3
"""Forty terminals are recorded, closed, and reopened in a tmux server of this test's own."""
import os
import subprocess
from desk import HOME, Terminal, Tmux, arguments, processes, read, record, wait_for

tmux = Tmux()
projects = ["thesis", "sim", "old/sim", "it's #(touch pwned);"]
for project in projects:
    os.makedirs(f"{project}/.git")

terminals = [Terminal(f"{projects[n % 4]}/part{n}") for n in range(40)]
for n, terminal in enumerate(terminals):
    terminal.run(f"export PART={n}")
    terminal.run("tail -f /dev/null &")  # This one isn't safe.
    terminal.run(f"dash -c 'sleep 700; :' '' $'job\\n{n}' &")
    terminal.start("cat", "cat")
    wait_for(terminal.pid, "sleep")
    wait_for(terminal.pid, "tail")

record(*terminals, safe=["cat", "dash", "sleep"])
os.rename("plan.sh", "my #plan's.sh")
sessions = {}
for window in tmux.reboot(*terminals, plan="my #plan's.sh"):
    shell = window.pid
    [cat], [job] = wait_for(shell, "cat"), wait_for(shell, "dash")
    wait_for(shell, "sleep", count=1)  # This helper is on the safe list, but runs only once.
    assert [name for _, name, _ in processes(shell)].count("tail") == 0
    folder = os.readlink(f"/proc/{shell}/cwd")
    n = int(folder.rpartition("part")[2])
    assert folder == f"{HOME}/{projects[n % 4]}/part{n}"
    assert arguments(job) == [b"dash", b"-c", b"sleep 700; :", b"", b"job\n%d" % n]
    assert b"PART=%d" % n in read(cat, "environ").split(b"\0")
    foreground_group = int(read(shell, "stat").split()[7])
    assert foreground_group == cat
    sessions.setdefault(window.session, []).append(n)

names = ["thesis", "sim", "sim-2", "it_s___touch_pwned__"]
assert sessions == {name: list(range(at, 40, 4)) for at, name in enumerate(names)}, sessions
assert not os.path.exists("pwned")

# A second run starts nothing twice.
again = subprocess.run(["bash", "my #plan's.sh"], env=tmux.environment, capture_output=True)
assert again.returncode == 1 and again.stderr.count(b"Skipped") == 4 and len(tmux.windows()) == 40
