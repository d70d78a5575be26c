#!/usr/bin/env python3
"""A script is judged by its own name, when pip's wrapper or `env -S` starts its interpreter."""
import itertools
import os
import sys
from desk import ENVIRONMENT, HOME, Terminal, expect, record, wait_for, write

venv = f"{HOME}/my thesis/.venv/bin"
wait = "import time; time.sleep(700)\n"
write(f"{venv}/sweep", f"""#!/bin/sh\n'''exec' "{venv}/python3" "$0" "$@"\n' '''\n{wait}""", 0o755)
os.symlink(sys.executable, f"{venv}/python3")
write("sim/q.py", f'#!/usr/bin/env -S python3 -W "ignore"\n{wait}', 0o755)
write("sim/train.py", wait)

terminals = [Terminal("sim", PATH=f"{venv}:{ENVIRONMENT['PATH']}") for _ in range(3)]
for terminal, line in zip(terminals, ["sweep --all", "./q.py", "python3 train.py"]):
    terminal.start(line, "python3")


def enabled(plan):
    return ["\n  (" in part.partition("\n}")[0] for part in plan.split("# was shell")[1:]]


plan = record(*terminals, safe=["python3"])
assert enabled(plan) == [False, False, True], enabled(plan)
expect(plan, "REVIEW: sweep isn't on your safe list.", "REVIEW: ./q.py isn't on your safe list.")
assert enabled(record(*terminals, safe=["sweep", "./q.py"])) == [True, True, False]

# Each way to spell how a script starts bash, as the real kernel, env and sh read it. Bash ignores
# the value of --rcfile here, so that can be anything.
deep = "/".join([HOME, *["deep" * 20] * 5])
for folder in [deep, "my bin"]:
    os.makedirs(folder)
    os.symlink("/bin/bash", f"{folder}/bash")

starts = ["-S bash", "-Sbash", "--split-string=bash", "-S\tA='b c'  'my bin/bash'", '-S "${BIN}/bash"']
values = [
    '"ignore"', "'a  b'", '""', 'a"b c"d', '"it\'s"', r"'it\'s \n'", r'"a\"\_b\\"', r"a\tb", r"\#",
    "a#b", '"#"', r"x\_--norc", "${BIN}", "'${BIN}'", "${UNSET} x", '"${UNSET}"', r"\${BIN}", "'\udcff'",
]
ends = ["", " # it's a comment", r" \c ignored", " \r"]
heads = [f"#!/usr/bin/env {start} --rcfile {value}" for start, value in itertools.product(starts, values)]
heads += [f"#! /usr/bin/env {start} --norc{end}" for start, end in itertools.product(starts, ends)]
heads += [f"#!{space}/bin/bash{space}--norc{space}" for space in [" ", "\t", "  "]]
heads += [
    f"""#!/bin/sh\n'''exec' {path}{option} "$0" "$@"\n"""
    for path in [f'"{HOME}/my bin/bash"', f"'{HOME}/my bin/bash'", f"{deep}/bash"]
    for option in ["", " --norc"]
]

terminal = Terminal(BIN=f"{HOME}/my bin")
scripts = [f"./script{number}" for number in range(len(heads))]
for script, head in zip(scripts, heads):
    write(script, f"{head}\nsleep 700; :\n", 0o755)
write("no_exec", "exec() { :; }")  # Bash reads pip's line too, and has to pass over it.
terminal.run(f"for n in {{0..{len(heads) - 1}}}; do BASH_ENV=no_exec ./script$n ./script0 & done")
wait_for(terminal.pid, "sleep", len(heads))
plan = record(terminal, safe=["bash", "my bin/bash", f"{HOME}/my bin/bash", f"{deep}/bash"])
wrong = [head for script, head in zip(scripts, heads) if f"REVIEW: {script} isn't on" not in plan]
assert not wrong, f"{len(wrong)} of {len(heads)} weren't judged as themselves: {wrong}"
assert record(terminal, safe=scripts).count("\n  (") == len(scripts)

# A listed script doesn't enable another command that's only given its name.
terminal = Terminal()
write("other", "sleep 700; :\n")
write("quoted", '#!/usr/bin/env -S bash --rcfile "x other"\n', 0o755)
terminal.run(f"tail -f {scripts[-1]} & bash other {scripts[-1]} & bash --rcfile x other ./quoted &")
wait_for(terminal.pid, "tail")
wait_for(terminal.pid, "sleep", 2)
assert "\n  (" not in record(terminal, safe=[*scripts, "./quoted"])
