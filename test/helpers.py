#!/usr/bin/env python3
"""Typed commands are told from their helpers, and a disabled one runs nothing."""
import os
from desk import HOME, Terminal, expect, processes, record, wait_for, write

write("build.sh", "(sleep 701 &)\ntimeout 702 sleep 702 &\nsleep 703\n")
busy = Terminal()
busy.start("bash build.sh &", "sleep", 3)
busy.start("while :; do sleep 704; done &", "sleep", 4)
busy.run("(sleep 705 &)")
busy.start("tail -f <(sleep 706)", "tail")
wait_for(busy.pid, "sleep", 6)

hostile = Terminal("job")
hostile.start(r"dash -c 'sleep 707; :' $'\ntouch pwned\n' $'\'\n}\ntouch pwned #' &", "sleep")
hostile.run("cd ..")
hostile.start("cat", "cat")
hostile.press("C-z")
wait_for(hostile.pid, "cat", state="T")

plan = record(busy, hostile)
expect(
    plan,
    "  # Its helpers, which aren't restarted: sleep (3), timeout\n"
    "  # REVIEW: bash isn't on your safe list.\n"
    "  # (exec bash build.sh) &\n",
    "# REVIEW: It's a loop",
    "# Part of no command, so not restarted: sleep (2)\n",
    "# REVIEW: An argument names a pipe",
    "  # (exec tail -f /dev/fd/63)\n}",
    f"# (builtin cd {HOME}/job && exec dash -c 'sleep 707; :' $'\\ntouch pwned\\n' ",
    "# REVIEW: It was suspended",
)
assert "exec sleep" not in plan, plan

fresh = Terminal()
fresh.run(". ./plan.sh 1; . ./plan.sh 2")
assert len(processes(fresh.pid)) == 1 and not os.path.exists("pwned")

# The tool leaves itself out of the terminal that it's run from.
fresh.run(f"'{os.environ['PROGRAM']}' $$ | cat > own.sh")
with open("own.sh") as own:
    function = own.read().partition("terminal_1()")[2].partition("}")[0]
assert "builtin cd" in function and "exec" not in function, function

# A foreground command may hand the terminal to a helper, as gdb and vim's :sh do.
lender = Terminal()
lender.start("bash --norc -ic 'sleep 708; :'", "sleep")
expect(
    record(lender, safe=["bash"]),
    "  # In the foreground\n"
    "  # Its helpers, which aren't restarted: sleep\n"
    "  (exec bash --norc -ic 'sleep 708; :')\n",
)
