#!/usr/bin/env python3
"""A variable that was noted before `exec bash` still counts as changed, for whatever has it."""
from desk import Terminal, install, record, variables, wait_for

install()


def restored(*typed):
    """Returns the SEED of the restored prompt, and of each restored sleep."""
    before = Terminal("sim")
    for line in typed:
        before.run(line)
    count = " ".join(typed).count("sleep")
    if count:
        wait_for(before.pid, "sleep", count)
    record(before, safe=["sleep"])

    after = Terminal()
    pids = after.start(". ./plan.sh 1; cat", "cat") + (wait_for(after.pid, "sleep", count) if count else [])
    return [variables(pid, "SEED")[0] for pid in pids]


start = ["export SEED=4", "forty note sweep", "exec bash"]
assert restored(*start, "forty note") == ["4"]
assert restored(*start, "sleep 700 &") == ["4", "4"]
assert restored(*start, "unset SEED", "forty note") == [None]

busy = Terminal("sim")
for line in start:
    busy.run(line)
busy.start("sleep 700", "sleep")
record(busy, safe=["sleep"])
assert variables(Terminal().start(". ./plan.sh 1", "sleep")[0], "SEED") == ["4"]
