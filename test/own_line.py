#!/usr/bin/env python3
"""DISPLAY and PROMPT come back with the command that had them, and never for its terminal."""
from desk import Terminal, read, record, wait_for


def values(pid):
    found = dict(entry.split("=", 1) for entry in read(pid, "environ").decode().split("\0")[:-1])
    return found.get("DISPLAY"), found.get("PROMPT")


def restored(before):
    """Returns what its sleep has once it's restored, after checking what its prompt has."""
    plan = record(before, safe=["sleep"])
    after = Terminal(DISPLAY=":1")
    [probe] = after.start(". ./plan.sh 1; cat", "cat")
    assert values(probe) == (":1", None), plan
    return values(wait_for(after.pid, "sleep")[0])


special, plain = Terminal(DISPLAY=":0"), Terminal(DISPLAY=":0")
special.start("DISPLAY=:99 PROMPT='a cat' sleep 99 &", "sleep")
plain.start("sleep 99 &", "sleep")
assert restored(special) == (":99", "a cat")
assert restored(plain) == (":1", None)
