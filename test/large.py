#!/usr/bin/env python3
"""A huge environment, a huge command line and a crowd of helpers are all recorded."""
from desk import Terminal, expect, record, wait_for

terminal = Terminal()
terminal.start("dash -c 'for n in $(seq 500); do sleep 700 & done; wait' &", "sleep", 500)
terminal.run("dash -c 'sleep 700; :' $(seq 100000) &")
crowded = Terminal(shell=["dash"])
crowded.run("export $(seq -f V%g=value 10000) $(seq -f KEY%g=hush-hush 50)")
crowded.run("for n in $(seq 20); do sleep 700 & done")
wait_for(terminal.pid, "sleep", 501)
wait_for(crowded.pid, "sleep", 20)

plan = record(terminal, crowded, safe=["dash", "sleep"])
expect(plan, "sleep (500)", " 99999 100000) &\n")
assert plan.count("export V") == 10000 and plan.count("exec sleep") == 20 and "hush" not in plan
