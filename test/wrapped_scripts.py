#!/usr/bin/env python3
"""A script is judged by its own name, when pip's wrapper or `env -S` starts its interpreter."""
import os
import sys
from desk import ENVIRONMENT, HOME, Terminal, expect, record, write

venv = f"{HOME}/my thesis/.venv/bin"
wait = "import time; time.sleep(700)\n"
write(f"{venv}/sweep", f"""#!/bin/sh\n'''exec' "{venv}/python3" "$0" "$@"\n' '''\n{wait}""", 0o755)
os.symlink(sys.executable, f"{venv}/python3")
write("sim/q.py", f'#!/usr/bin/env -S python3 -W "ignore"\n{wait}', 0o755)
write("sim/train.py", wait)

terminals = [Terminal("sim", PATH=f"{venv}:{ENVIRONMENT['PATH']}") for _ in range(3)]
for terminal, line in zip(terminals, ["sweep --all", "./q.py", "python3 train.py"]):
    terminal.start(line, "python3")


def enabled(plan):
    return ["\n  (" in part.partition("\n}")[0] for part in plan.split("# was shell")[1:]]


plan = record(*terminals, safe=["python3"])
assert enabled(plan) == [False, False, True], enabled(plan)
expect(plan, "REVIEW: sweep isn't on your safe list.", "REVIEW: ./q.py isn't on your safe list.")
assert enabled(record(*terminals, safe=["sweep", "./q.py"])) == [True, True, False]
