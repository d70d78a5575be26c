#!/usr/bin/env python3
"""A variable that was noted before `exec bash` still counts as changed, for whatever has it."""
import itertools
import threading
from concurrent.futures import ThreadPoolExecutor
from desk import Terminal, end_session, expect, install, record, variables, wait_for, write

install()
recording = threading.Lock()


def restored(*typed):
    """Returns the SEED of the restored prompt, and of each restored sleep."""
    before = Terminal("sim")
    for line in typed:
        before.run(line)
    count = " ".join(typed).count("sleep")
    if count:
        wait_for(before.pid, "sleep", count)
    with recording:
        write(f"{before.pid}.sh", record(before, safe=["sleep"]))

    after = Terminal()
    seeds = after.at_restored_prompt("SEED", plan=f"{before.pid}.sh")
    if count:
        seeds += [variables(pid, "SEED")[0] for pid in wait_for(after.pid, "sleep", count)]
    end_session(before.pid)
    end_session(after.pid)
    return seeds


start = ["export SEED=4", "forty note sweep", "exec bash"]
assert restored(*start, "forty note") == ["4"]
assert restored(*start, "sleep 700 &") == ["4", "4"]
assert restored(*start, "unset SEED", "forty note") == [None]

busy = Terminal("sim")
for line in start:
    busy.run(line)
busy.start("sleep 700", "sleep")
record(busy, safe=["sleep"])
assert variables(Terminal().start(". ./plan.sh 1", "sleep")[0], "SEED") == ["4"]

# Whatever follows, each command comes back with what it had, and so does a prompt that's noted.
steps = ["exec bash", "forty note", "forty note --for $$ x", "unset SEED", "export SEED=4", "sleep 700 &"]
sequences = list(itertools.product(steps, repeat=3))
outcomes = ThreadPoolExecutor(6).map(lambda typed: restored(*start, *typed, "forty note"), sequences)
for typed, outcome in zip(sequences, outcomes):
    seed, had = "4", []
    for line in typed:
        seed = {"unset SEED": None, "export SEED=4": "4"}.get(line, seed)
        had += [seed] if "sleep" in line else []
    assert outcome == [seed, *had], typed

assert restored(*start, "unset SEED; forty note", "SEED=4 sleep 700 &", "forty note") == [None, "4"]
assert restored(*start[:2], "export SEED=5; exec bash", "sleep 700 &") == ["5", "5"]
assert restored(*start, "bash", "forty note", "exit", "sleep 700 &") == ["4", "4"]
assert restored("export SEED=4", "bash", "forty note", "exit", "exec bash", "sleep 700 &") == ["4", "4"]

# A variable that wasn't noted is just one that the shell started with.
assert restored("forty note", "export SEED=4; exec bash", "forty note", "sleep 700 &") == [None, None]

# So is one whose note has been cleared.
cleared = Terminal("sim")
cleared.run("export SEED=4; forty note sweep; exec bash")
cleared.start("sleep 700 &", "sleep")
expect(record(cleared, safe=["sleep"]), "\n  export SEED=4\n")
cleared.run("forty note --clear")
plan = record(cleared, safe=["sleep"])
assert "SEED" not in plan and "\n  (exec sleep 700) &\n" in plan, plan

# Without an `exec`, so is a noted one that has been put back.
back = Terminal(SEED="1")
back.start("export SEED=4; forty note; SEED=1; sleep 700", "sleep")
assert "SEED" not in record(back, safe=["sleep"], SEED="1")

# A noted secret counts as changed too, and the note enables nothing.
keyed = Terminal()
keyed.run("export API_KEY=hush-0; forty note; exec bash")
keyed.start("sleep 700 &", "sleep")
expect(record(keyed, safe=["sleep"]), "REVIEW: Its API_KEY is left out")
expect(record(keyed, safe=["sleep"], API_KEY="hush-0"), '\n  (: "${API_KEY?}" && exec sleep 700) &\n')
keyed.start("API_KEY=hush-1 sleep 701 &", "sleep", 2)
plan = record(keyed, safe=["sleep"], API_KEY="hush-1")
assert "hush" not in plan and "\n  (" not in plan, plan
