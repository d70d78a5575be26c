#!/usr/bin/env python3
"""A pipeline comes back as one job, and a restart never wipes out a log."""
from desk import HOME, Terminal, expect, record, wait_for, write

write("log", "a month of results\n")
before = Terminal()
before.run("sleep 700 < /dev/null 2>&1 | cat | grep x 2> /dev/null &")
before.run("sleep 701 >> log 2>&1 &")
before.start("tail -f log | sort", "sort")
wait_for(before.pid, "sleep", 2)
for name in ["cat", "grep", "tail"]:
    wait_for(before.pid, name)

broken = Terminal()
broken.start("true | sleep 702", "sleep")
wait_for(broken.pid, "bash")

safe = ["sleep", "cat", "grep", "tail", "sort"]
plan = record(before, broken, safe=safe)
whole = "  (exec sleep 700 < /dev/null 2>&1) | (exec cat) | (exec grep x 2>> /dev/null) &\n"
logged = f"(exec sleep 701 >> {HOME}/log 2>&1) &\n"
foreground = "  # In the foreground\n  (exec tail -f log) | (exec sort)\n}"
expect(plan, whole, "  # " + logged, foreground, "REVIEW: Part of its", "  # (exec sleep 702)\n")

# She enables the doubtful one. What comes back is then recorded just as it was the first time.
write("plan.sh", plan.replace("# " + logged, logged))
after = Terminal()
after.start(". ./plan.sh 1", "sort")
wait_for(after.pid, "sleep", 2)
for name in ["cat", "grep", "tail"]:
    wait_for(after.pid, name)
expect(record(after, safe=safe), whole, logged, foreground)
with open("log") as log:
    assert log.read() == "a month of results\n"

# Once it's connected, ssh keeps a copy of its output and opens /dev/null in its place, like this.
like_ssh = "dash -c 'exec 6>&1 1<> /dev/null; sleep 703; :'"
remote = Terminal()
remote.start(like_ssh, "sleep")
expect(record(remote, safe=["dash"]), f"can't be traced.\n  # (exec {like_ssh})\n")
