#!/usr/bin/env python3
"""What could be seen of a prompt's variables comes back there, and older jobs keep their own."""
import filecmp
import itertools
import os
from desk import Terminal, record, variables, wait_for, write

write(".config/forty/safe", "sleep")
older_jobs = [[], [None], ["old"], ["new"], ["old", None]]  # each one's value of VENV
witnesses = [["inner shell"], ["this tool"], ["inner shell", "this tool"]]


def sleeps(terminal, count):
    """Returns the VENV of each of its sleeps."""
    return [variables(job, "VENV")[0] for job in wait_for(terminal.pid, "sleep", count)]


for older, seen_by in itertools.product(older_jobs, witnesses):
    before = Terminal()
    for value in older:
        before.run(f"VENV={value} sleep 700 &" if value else "sleep 700 &")
    if older:
        wait_for(before.pid, "sleep", len(older))
    before.run("export VENV=new API_KEY=hush-0")
    if "inner shell" in seen_by:
        before.run("bash --norc")
    if "this tool" in seen_by:
        before.run(f"'{os.environ['PROGRAM']}' $$ > plan.sh")
    else:
        record(before, safe=["sleep"])
    with open("plan.sh") as file:
        plan = file.read()
    assert "hush" not in plan and "may be secret: API_KEY\n" in plan, (older, seen_by, plan)

    after = Terminal()
    assert after.at_restored_prompt("VENV") == ["new"], (older, seen_by, plan)
    if older:
        restored = sleeps(after, len(older))
        assert sorted(restored, key=str) == sorted(older, key=str), (older, seen_by, plan)

# A command that's typed in an inner shell is newer than what that shell started with.
before = Terminal()
before.run("VENV=old bash --norc")
before.start("export VENV=new; sleep 700 &", "sleep")
record(before, safe=["sleep"])
assert Terminal().at_restored_prompt("VENV") == ["new"]

# It's the innermost shell's prompt, and a loop that's typed there shows nothing newer.
for last_line, expected in [("VENV=two bash --norc", "two"), ("while sleep 700; do :; done &", "one")]:
    has_loop = last_line.startswith("while")
    before = Terminal()
    for line in ["sleep 700 &", "VENV=one bash --norc", last_line]:
        before.run(line)
    wait_for(before.pid, "sleep", 2 if has_loop else 1)
    plan = record(before, safe=["sleep"])
    assert ("REVIEW: It's a loop" in plan) == has_loop and plan.count("\n  (") == 1, plan

    after = Terminal()
    assert after.at_restored_prompt("VENV") == [expected], plan
    assert sleeps(after, 1) == [None], plan

# What an inner shell started with comes back if all of its commands still have it.
for typed, expected in [
    (["sleep 701 &"], "one"),
    (["sleep 701 &", "OTHER=1 sleep 701 &"], "one"),
    (["sleep 701 &", "VENV=two sleep 701 &"], None),
    (["env -u VENV sleep 701 &", "sleep 701 &"], None),
]:
    before = Terminal()
    for line in ["sleep 700 &", "VENV=one bash --norc", *typed]:
        before.run(line)
    had = sleeps(before, 1 + len(typed))
    plan = record(before, safe=["sleep"])

    after = Terminal()
    assert after.at_restored_prompt("VENV") == [expected], plan
    assert sleeps(after, len(had)) == had, plan

# However its foreground command is stopped, the prompt gets them, and keeps her own trap if any.
before = Terminal()
for line in ["sleep 700 &", "VENV=one bash --norc"]:
    before.run(line)
before.start("tail -f /dev/null", "tail")
record(before, safe=["sleep", "tail"])
for key, trap in itertools.product(["C-c", "C-z"], ["trap - INT", "trap 'echo mine' INT"]):
    after = Terminal()
    after.run(f"{trap}; trap -p INT > before")
    after.start(". ./plan.sh 1", "tail")
    after.press(key)
    after.run("trap -p INT > after")
    assert after.at_prompt("VENV") == ["one"], after.output
    assert filecmp.cmp("before", "after", shallow=False), after.output
