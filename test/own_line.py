#!/usr/bin/env python3
"""DISPLAY and PROMPT come back with the command that had them, and never for its terminal."""
import itertools
import os
import shutil
from desk import Terminal, record, variables, wait_for


def restored(before):
    """Returns what its sleep has once it's restored, after checking what its prompt has."""
    plan = record(before, safe=["sleep"])
    after = Terminal(DISPLAY=":1")
    assert after.at_restored_prompt("DISPLAY", "PROMPT") == [":1", None], plan
    return variables(wait_for(after.pid, "sleep")[0], "DISPLAY", "PROMPT")


special, plain = Terminal(DISPLAY=":0"), Terminal(DISPLAY=":0")
special.start("DISPLAY=:99 PROMPT='a cat' sleep 99 &", "sleep")
plain.start("sleep 99 &", "sleep")
assert restored(special) == [":99", "a cat"]
assert restored(plain) == [":1", None]

# Each way of setting either one. zsh isn't needed, since a shell is known by its name.
os.mkdir("bin")
shutil.copy("/bin/bash", "bin/zsh")
ways = [  # the outer shell, what she types, and whether a PROMPT that's set this way is a zsh's
    ("bash", ["{} sleep 99 &"], False),
    ("bash", ["export {}", "sleep 99 &"], False),
    ("bash", ["{} bash --norc", "sleep 99 &"], False),
    ("bash", ["{} sleep 99 &", "zsh --norc"], False),
    ("bash", ["{} sleep 99 &", "{} bash --norc"], False),
    ("zsh", ["export {}", "sleep 99 &"], True),
    ("bash", ["zsh --norc", "export {}", "sleep 99 &"], True),
    ("zsh", ["export {}", "bash --norc", "bash --norc", "sleep 99 &"], True),
    ("zsh", ["export PROMPT=%", "bash --norc", "{} sleep 99 &"], False),
]
for (shell, typed, is_zshs), value in itertools.product(ways, ["new", "", "old"]):
    before = Terminal(shell=[shell, "--norc"], DISPLAY="old", PROMPT="old")
    for line in typed:
        before.run(line.format(f"DISPLAY={value} PROMPT={value}"))
    wait_for(before.pid, "sleep")
    expected = [":1", None] if value == "old" else [value, None if is_zshs else value]
    assert restored(before) == expected, (shell, typed, value)
