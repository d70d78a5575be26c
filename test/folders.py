#!/usr/bin/env python3
"""A terminal comes back in its folder, whatever that's called. If that's gone, nothing of it runs."""
import os
from desk import HOME, Terminal, expect, processes, record

odd = os.fsencode(HOME) + b"/it's\n$(touch pwned) \xff (deleted)"
in_odd, in_dash, in_removed = Terminal(odd), Terminal("a", shell=["dash"]), Terminal("removed")
os.rmdir("removed")
in_dash.run("bash --norc")
in_dash.run("mkdir inner; cd inner")

plan = record(in_odd, in_dash, in_removed)
expect(plan, f"builtin cd {HOME}/a/inner || return", "Its folder was removed", "Project unknown")

fresh = Terminal()
fresh.run(". ./plan.sh 1")
assert os.readlink(b"/proc/%d/cwd" % fresh.pid) == odd
assert not os.path.exists("pwned")

# If a terminal's folder is missing after the reboot, nothing of it runs in some other one.
doomed = Terminal("doomed")
doomed.start("sleep 700 &", "sleep")
expect(record(doomed, safe=["sleep"]), "\n  (exec sleep 700) &\n")
os.rmdir("doomed")
fresh = Terminal()
fresh.run(". ./plan.sh 1")
assert len(processes(fresh.pid)) == 1
