#!/usr/bin/env python3
"""A startup file's question waits for her, and the terminal is restored once she has answered."""
import os
from desk import HOME, Terminal, Tmux, processes, read, record, wait_for, write

tmux = Tmux()
os.makedirs("thesis/.git")
terminals = [Terminal(f"thesis/{name}") for name in ["one", "two"]]
for name, terminal in zip(["one", "two"], terminals):
    write(f"thesis/{name}/log", "")
    terminal.start("tail -f log", "tail")
record(*terminals, safe=["tail"])

write(".bashrc", """read -r -p 'Update now? ' answer; echo "$answer" >> ~/answers\n""")
first, second = tmux.open()
first.wait_to_show("Update now?")
second.wait_to_show("Update now?")
assert not os.path.exists("answers")

second.type("n")
[tail] = wait_for(second.pid, "tail")
assert os.readlink(f"/proc/{tail}/cwd") == f"{HOME}/thesis/two"
second.press("C-z")
wait_for(second.pid, "tail", state="T")
second.type("fg")
assert wait_for(second.pid, "tail") == [tail]
assert int(read(second.pid, "stat").split()[7]) == tail  # It has the terminal again.

with open("answers") as file:
    assert file.read() == "n\n"
assert len(processes(first.pid)) == 1 and first.screen().rstrip().endswith("Update now?")

# A restored terminal is recorded just as it was the first time.
assert "\n  (exec tail -f log)\n" in record(second, safe=["tail"])
