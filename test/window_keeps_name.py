#!/usr/bin/env python3
"""A window keeps its name until she renames it, even if her tmux lets programs rename windows."""
import os
from desk import HOME, Terminal, Tmux, install, record, wait_for, wait_until, write

tmux = Tmux()
install()
os.makedirs("sim/.git")
write("sim/log", "")
write("sim/my log", "")
a, b, c = Terminal("sim"), Terminal("sim"), Terminal("sim/src")
a.run("forty note redo figure 3")
a.start("tail -f log", "tail")
b.start("/usr/bin/tail -f 'my log'", "tail")
c.run("forty note")
record(a, b, c, safe=["tail"])
names = ["redo figure 3", "tail -f my log", "src"]

write(".tmux.conf", "set -g allow-rename on\n")
write(".bashrc", r"""printf '\ekstartup\e\\'; PROMPT_COMMAND="printf '\ekprompt\e\\\\'" """)
a, b, c = tmux.open()
wait_for(b.pid, "tail")
b.press("C-c")
b.wait_to_show("^C")
b.type("sleep 5")
wait_for(b.pid, "sleep")
c.type("forty note other; sleep 1; echo done''.")  # tmux renames twice a second.
c.wait_to_show("done.")
assert tmux.names("sim") == names, tmux.names("sim")

tmux.ask("new-window", "-t", "=sim:", "-n", "mine", "bash", "--norc")
mine = tmux.windows()[-1]
mine.type(". ./plan.sh 1")
wait_for(mine.pid, "tail")
tmux.ask("rename-window", "-t", c.pane, "hers")
assert tmux.names("sim") == [*names[:2], "hers", "mine"], tmux.names("sim")
assert tmux.ask("show-options", "-gv", "allow-rename") == "on\n"

# A zsh's window is opened another way. A bash stands in for it.
tmux.keep_running()
tmux.ask("kill-session", "-t", "=sim")
os.symlink("/bin/bash", "bin/zsh")
tmux.environment["SHELL"] = f"{HOME}/bin/zsh"
a, b, c = tmux.open()
wait_for(a.pid, "tail")
wait_for(b.pid, "tail")
wait_until(lambda: os.readlink(f"/proc/{c.pid}/cwd") == f"{HOME}/sim/src", "its folder")
assert tmux.names("sim") == names, tmux.names("sim")
