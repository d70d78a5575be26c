#!/usr/bin/env python3
"""When a command's folder no longer has the name that it started under, its line is for review."""
import os
from desk import HOME, Terminal, record, variables, write

SIM = f"{HOME}/sim"


def reviewed(terminal, name):
    """Returns its one command's REVIEW line, and the folder where it starts once it's enabled."""
    plan = record(terminal, safe=[name])
    [review] = [line for line in plan.splitlines() if line.startswith("  # REVIEW:")]
    assert "\n  (" not in plan, plan
    write("plan.sh", plan.replace("\n  # (", "\n  ("))
    [pid] = Terminal().start(". ./plan.sh 1", name)
    return review, os.path.realpath(variables(pid, "PWD")[0])


def point(link, target):
    os.remove(link)
    os.symlink(target, link)


for folder in ["run1", "run2", "old", "sub"]:
    write(f"sim/{folder}/log", "")
write("sim/Makefile", "all:\n\t@sleep 700\n")
os.symlink("run1", "sim/latest")

linked = Terminal("sim")
linked.start("cd latest; tail -f log", "tail")
point("sim/latest", "run2")
review, folder = reviewed(linked, "tail")
assert folder == f"{SIM}/run1", folder
assert f"{SIM}/latest" in review and f"{SIM}/run1" in review, review

renamed = Terminal("sim")
renamed.start("cd old; mv ../old ../new; tail -f log", "tail")
review, folder = reviewed(renamed, "tail")
assert folder == f"{SIM}/new" and f"{SIM}/old" in review and f"{SIM}/new" in review, (review, folder)

moved = Terminal("sim")
moved.start("cd sub; make -C .. & cd ..", "sleep")
assert reviewed(moved, "make")[1] == f"{SIM}/sub"
