#!/usr/bin/env python3
"""When a command's folder no longer has the name that it started under, its line is for review."""
import itertools
import os
from desk import HOME, Terminal, expect, record, variables, write

SIM = f"{HOME}/sim"


def reviewed(terminal, name):
    """Returns its one command's REVIEW line, and the folder where it starts once it's enabled."""
    plan = record(terminal, safe=[name])
    [review] = [line for line in plan.splitlines() if line.startswith("  # REVIEW:")]
    assert "\n  (" not in plan, plan
    write("plan.sh", plan.replace("\n  # (", "\n  ("))
    [pid] = Terminal().start(". ./plan.sh 1", name)
    return review, os.path.realpath(variables(pid, "PWD")[0])


def point(link, target):
    os.remove(link)
    os.symlink(target, link)


for folder in ["run1", "run2", "old", "sub"]:
    write(f"sim/{folder}/log", "")
write("sim/Makefile", "all:\n\t@sleep 700\n")
os.symlink("run1", "sim/latest")

linked = Terminal("sim")
linked.start("cd latest; tail -f log", "tail")
point("sim/latest", "run2")
review, folder = reviewed(linked, "tail")
assert folder == f"{SIM}/run1", folder
assert f"{SIM}/latest" in review and f"{SIM}/run1" in review, review

renamed = Terminal("sim")
renamed.start("cd old; mv ../old ../new; tail -f log", "tail")
review, folder = reviewed(renamed, "tail")
assert folder == f"{SIM}/new" and f"{SIM}/old" in review and f"{SIM}/new" in review, (review, folder)

moved = Terminal("sim")
moved.start("cd sub; make -C .. & cd ..", "sleep")
assert reviewed(moved, "make")[1] == f"{SIM}/sub"

# This command left the folder that its arguments go with, and that folder has since been removed.
wandered = Terminal("start")
wandered.start("env -C / sleep 700 &", "sleep")
wandered.run("cd ..; rmdir start")
expect(
    record(wandered, safe=["sleep"]),
    f"# REVIEW: It started in {HOME}/start and is now in /. Either it changed folder, or a rename or a "
    "link changed where that name leads.\n  # (builtin cd / && exec sleep 700) &\n",
)

# Wherever the link is in the name, whatever becomes of it, and whichever shell she's in by now.
changes = {
    "repointed": lambda top: point(f"{top}/link", "two"),
    "dangling": lambda top: point(f"{top}/link", "nowhere"),
    "removed": lambda top: os.remove(f"{top}/link"),
    "renamed": lambda top: os.rename(f"{top}/one", f"{top}/three"),
}
cases = itertools.product(changes.items(), ["", "/inside"], [":", "bash --norc\ncd /"])
for number, ((change, make_change), below, afterward) in enumerate(cases):
    top = f"{HOME}/case{number}"
    for name in ["one", "two"]:
        os.makedirs(f"{top}/{name}/inside")
    os.symlink("one", f"{top}/link")
    terminal = Terminal(top)
    [sleep] = terminal.start(f"cd link{below}; sleep 700 &", "sleep")
    terminal.run(afterward)
    expect(record(terminal, safe=["sleep"]), "\n  (")

    make_change(top)
    present = os.readlink(f"/proc/{sleep}/cwd")
    review, folder = reviewed(terminal, "sleep")
    assert folder == present, (change, below, afterward, folder)
    expect(review, f" {top}/link{below} ", f" {present}.")

# A command that has left its shell's folder starts again under its old name, though that's a link.
wanderer = Terminal("sim")
wanderer.start("cd latest; make -C ..", "sleep")
assert reviewed(wanderer, "make")[1] == f"{SIM}/run2"

# The old name comes from a variable, so it may hold a secret.
keyed = Terminal("sim")
keyed.start("export KEY=hush-0; ln -s run1 $KEY; cd $KEY; sleep 700", "sleep")
point("sim/hush-0", "run2")
assert "hush" not in record(keyed)
