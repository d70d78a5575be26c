#!/usr/bin/env python3
"""Changed variables come back, and a secret one has to come from the new shell."""
from desk import HOME, Terminal, expect, processes, record, variables, wait_for

before = Terminal(GONE="1")
before.run(r"export VENV=/opt/venv ODD=$'a\n\xff\'$(x)' API_KEY=hush-0")
[background] = before.start("SEED=4 env -u GONE sleep 700 &", "sleep")
[foreground] = before.start("cat", "cat")
idle, nested, wanderer = Terminal(), Terminal(), Terminal()
nested.run("IN_NIX_SHELL=pure bash --norc")
wanderer.start("env -C / sleep 701", "sleep")

plan = record(before, idle, nested, wanderer, safe=["sleep", "cat"], API_KEY="hush-0")
assert "hush" not in plan, plan
expect(
    plan,
    "\n  export VENV=/opt/venv\n",
    "# Left out, as it may be secret: API_KEY\n",
    "# Changes to its environment couldn't be seen.\n}",
    "\n  export IN_NIX_SHELL=pure\n",
    f"# REVIEW: It started in {HOME} and is now in /. Either it changed folder, or a rename or a link "
    "changed where that name leads.\n  # (unset -v API_KEY && exec sleep 701)\n",
)

after = Terminal(GONE="1", API_KEY="hush-0")
names = ["VENV", "ODD", "SEED", "GONE", "API_KEY"]
assert variables(after.start(". ./plan.sh 1", "cat")[0], *names) == variables(foreground, *names)
assert variables(wait_for(after.pid, "sleep")[0], *names) == variables(background, *names)

# Without the secret, the commands that had it don't start.
without = Terminal()
without.run(". ./plan.sh 1; wait")
assert b"API_KEY" in without.output and len(processes(without.pid)) == 1, without.output

# An inner shell's variables come back even though an older job didn't have them.
layered = Terminal()
layered.start("sleep 700 &", "sleep")
layered.run("IN_NIX_SHELL=pure bash --norc")
expect(record(layered, safe=["sleep"]), "\n  export IN_NIX_SHELL=pure\n")
