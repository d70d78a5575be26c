#!/usr/bin/env python3
"""A redirection is only written if the script's operator would open the file as it was opened."""
import itertools
from desk import HOME, Terminal, expect, record, wait_for, write

write("file", "")
opened = {0: ["<"], 1: [">", ">>"], 2: [">", ">>"]}
written = {0: "<", 1: ">>", 2: "2>>"}
cases = [
    (stream, operator, path)
    for stream, path in itertools.product(range(3), ["/dev/null", f"{HOME}/file"])
    for operator in [*opened[stream], "<>"]
]

terminal = Terminal()
for at, (stream, operator, path) in enumerate(cases):
    terminal.run(f"sleep {700 + at} {stream}{operator} {path} &")
terminal.run("nohup sleep 800 > /dev/null 2>&1 &")  # It opens its input just for writing.
wait_for(terminal.pid, "sleep", len(cases) + 1)

plan = record(terminal, safe=["sleep"])
for at, (stream, operator, path) in enumerate(cases):
    if operator == "<>":
        expect(plan, f"can't be traced.\n  # (exec sleep {700 + at}) &\n")
    else:
        mark = "" if path == "/dev/null" else "# "
        expect(plan, f"\n  {mark}(exec sleep {700 + at} {written[stream]} {path}) &\n")
expect(plan, "\n  (exec sleep 800 < /dev/null >> /dev/null 2>&1) &\n")
