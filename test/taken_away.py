#!/usr/bin/env python3
"""A command doesn't get back what she had taken away from her startup file's variables."""
import os
import shutil
from desk import (
    ENVIRONMENT, HOME, Terminal, Tmux, expect, install, processes, record, variables, wait_for, write,
)

install()
os.makedirs("conda/bin")
shutil.copy("/bin/sleep", "conda/bin")
write(".config/forty/safe", "sleep")
write(".bashrc", """
    export API_KEY=prod-key-123 CUDA_VISIBLE_DEVICES=0
    OLD=$PATH; export PATH=~/conda/bin:$PATH
""")


def fresh():
    return Terminal("sim", shell=["bash"])


def record_from_fresh(*terminals):
    """Returns the plan and the summary."""
    fresh().run(f"forty {' '.join(str(each.pid) for each in terminals)} > ~/plan.sh 2> ~/summary")
    with open("plan.sh") as plan, open("summary") as summary:
        return plan.read(), summary.read()


def sleep_in(shell):
    [pid] = wait_for(shell.pid, "sleep")
    return [os.readlink(f"/proc/{pid}/exe"), *variables(pid, "PATH", "API_KEY", "CUDA_VISIBLE_DEVICES")]


terminals = a, b, c, d = [fresh() for _ in range(4)]
a.type("unset API_KEY CUDA_VISIBLE_DEVICES\nsleep 700")
b.type("env -u API_KEY sleep 701")
c.type("PATH=$OLD\nsleep 702")
d.type("sleep 703")
conda = [f"{HOME}/conda/bin/sleep", f"{HOME}/conda/bin:{ENVIRONMENT['PATH']}"]
had = [
    [*conda, None, None],
    [*conda, None, "0"],
    [os.path.realpath("/bin/sleep"), ENVIRONMENT["PATH"], "prod-key-123", "0"],
    [*conda, "prod-key-123", "0"],
]
assert [sleep_in(each) for each in terminals] == had

plan, summary = record_from_fresh(*terminals)
assert summary.endswith("to review: 0\n") and "prod-key-123" not in plan, (summary, plan)
for number, expected in enumerate(had, 1):
    after = fresh()
    after.type(f". ~/plan.sh {number}")
    assert sleep_in(after) == expected, (number, sleep_in(after))

assert [sleep_in(window) for window in Tmux().open()] == had

# An exported function is a variable too. The prompt keeps all that a new terminal has.
write(".bashrc", "my-module() { :; }; export -f my-module; export A=1 PATH=~/conda/bin:$PATH")
bare = fresh()
bare.start("env -i PATH=/bin sleep 704 &", "sleep")
record_from_fresh(bare)
after = fresh()
names = ["A", "BASH_FUNC_my-module%%", "HOME"]
assert None not in after.at_restored_prompt(*names)
assert variables(wait_for(after.pid, "sleep")[0], *names) == [None] * 3

# A command doesn't start if the new shell won't let go of what it lacked.
write(".bashrc", "export LAB=1")
lacking = fresh()
lacking.start("env -u LAB sleep 700 &", "sleep")
expect(record_from_fresh(lacking)[0], "\n  (unset -v LAB && exec sleep 700) &\n")
after = fresh()
after.run("readonly LAB")
after.run(". ~/plan.sh 1; wait")
assert len(processes(after.pid)) == 1, after.output

# It's left for review if no bash could.
plain = Terminal("sim")
plain.start("sleep 700", "sleep")
expect(
    record(plain, safe=["sleep"], **{"a.b": "1"}),
    "  # REVIEW: It didn't have a.b, which forty has and bash can't unset.\n  # (exec sleep 700)\n",
)
