#!/usr/bin/env python3
"""A huge environment, a huge command line and a crowd of helpers are all recorded."""
from desk import HOME, Terminal, expect, forty, install, record, wait_for

terminal = Terminal()
terminal.start("dash -c 'for n in $(seq 500); do sleep 700 & done; wait' &", "sleep", 500)
terminal.run("dash -c 'sleep 700; :' $(seq 100000) &")
crowded = Terminal(shell=["dash"])
crowded.run("export $(seq -f V%g=value 10000) $(seq -f KEY%g=hush-hush 50)")
crowded.run("for n in $(seq 20); do sleep 700 & done")
wait_for(terminal.pid, "sleep", 501)
wait_for(crowded.pid, "sleep", 20)

plan = record(terminal, crowded, safe=["dash", "sleep"])
expect(plan, "sleep (500)", " 99999 100000) &\n")
assert plan.count("export V") == 10000 and plan.count("exec sleep") == 20 and "hush" not in plan

# So is a huge note.
install()
crowded.run("forty note $(seq 20000)")
plan = record(crowded, safe=["sleep"])
expect(plan, " 19999 20000\n", "forty_name_window 1 '? 1 2 3 4 5 6 7 8 9 10 11 12 ...'\n")
assert plan.count("export V") == 10000 and "hush" not in plan

# All of those still count after an `exec`, and each is unset for a command that lacked it.
crowded.run("exec dash")
crowded.run("forty note")
plan = record(crowded, terminal, safe=["sleep"], **{f"V{n}": "value" for n in range(1, 10001)})
assert plan.count("export V") == 10000 and plan.count("unset -v V") == 20000 and "hush" not in plan

# Forty terminals make their notes at the same time, and each gets its own.
desk = [Terminal() for _ in range(40)]
for each in desk:
    each.type("forty note $$")
for each in desk:
    each.run(":")
expect(forty("notes").stdout, *(f"{each.pid}\t{HOME}\t{each.pid}\n" for each in desk))
