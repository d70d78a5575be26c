#!/usr/bin/env python3
"""What runs in a terminal or a shell that a command opened isn't started apart from that command."""
import atexit
from types import SimpleNamespace
from desk import Terminal, end_session, expect, record, wait_for

outer = Terminal()
outer.start("script -qc 'exec bash --norc' /dev/null", "script")
outer.run("echo $$ > inner")
with open("inner") as file:
    inner = SimpleNamespace(pid=int(file.read()))
atexit.register(end_session, inner.pid)
outer.type("sleep 700")
wait_for(inner.pid, "sleep")

plan = record(outer, inner, safe=["script", "sleep"])
expect(
    plan,
    "aren't restarted: bash, sleep\n  (exec script -qc 'exec bash --norc' /dev/null)\n",
    f"A command in shell {outer.pid} opened this terminal, and may own it.\n  # (exec sleep 700)\n",
)

# On its own, it's a terminal like any other.
expect(record(inner, safe=["sleep"]), "\n  (exec sleep 700)\n")

# A program that has taken the shell's place owns the shell that it starts.
editor = Terminal(SHELL="/bin/bash")
editor.start("exec vim -u NONE notes", "vim")
editor.start(":sh", "bash")
editor.start("sleep 77", "sleep")
expect(
    record(editor, safe=["sleep"]),
    "REVIEW: Its shell was started by vim, which may own it.\n  # (",
    "exec sleep 77)\n",
)

# Another shell doesn't.
wrapped = Terminal(shell=["bash", "-c", "export Q=1; bash; :"])
wrapped.start("sleep 77", "sleep")
expect(record(wrapped, safe=["sleep"]), "\n  (exec sleep 77)\n")
