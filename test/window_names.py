#!/usr/bin/env python3
"""Each window is named after its own terminal's note, command or folder."""
import os
from desk import Terminal, Tmux, install, record, wait_for, wait_until, write

tmux = Tmux()
tmux.keep_running()
install()
os.makedirs("sim/.git")
write("sim/log", "")
write("sim/my log", "")
write("sim/train.py", "import time; time.sleep(700)")
safe = ["sleep", "tail", "grep"]


def terminal(*lines, folder="sim", running=None, **counts):
    """Types these lines, and waits for so many processes of each name."""
    opened = Terminal(folder)
    for line in lines:
        opened.run(line)
    if running:
        opened.type(running)
    for name, count in counts.items():
        wait_for(opened.pid, name, count)
    return opened


def reopen(*names):
    """Closes the last run's windows, and runs plan.sh."""
    windows = [window for window in tmux.reboot() if window.session == "sim"]
    assert tmux.names("sim") == list(names), tmux.names("sim")
    return windows


a = terminal("forty note redo figure 3", running="tail -f log", tail=1)
b = terminal(running="/usr/bin/tail -f 'my log'", tail=1)
c = terminal("forty note", folder="sim/src")
first = record(a, b, c, safe=safe)
reopen("redo figure 3", "tail -f my log", "src")
write("plan.sh", first.replace("open_project sim 1 2 3", "open_project sim 2 3"))
reopen("tail -f my log", "src")

jobs = ["sleep 700 &", "sleep 701 &"]
piped = terminal(*jobs, running="tail -f log | grep loss", sleep=2, tail=1, grep=1)
record(terminal(*jobs, sleep=2), piped, safe=safe)
reopen("sleep 700", "tail -f log | grep loss")

train = "python3 train.py"
sweep = terminal("forty note sweep seeds", f"{train} &", running="tail -f log", python3=1, tail=1)
plan = record(terminal(running=f"{train} --seed 4", python3=1), sweep, safe=safe)
wait_for(reopen("? python3 train.py --seed 4", "? sweep seeds")[1].pid, "tail")

# Enabling a command doesn't change a name, but editing the name does.
write("plan.sh", plan.replace("# (exec", "(exec").replace("'? sweep seeds'", "'#S mine;'"))
wait_for(reopen("? python3 train.py --seed 4", "#S mine;")[0].pid, "python3")

note = "forty note abcdefghijklmnopqrstuvwxyz1234"
busy = terminal(f"{note}5", running=train, python3=1)
record(terminal(note), terminal(f"{note}5"), busy, terminal("forty note " + "é" * 31), safe=safe)
cut = "abcdefghijklmnopqrstuvwxyz1..."
reopen("abcdefghijklmnopqrstuvwxyz1234", cut, f"? {cut}", "é" * 27 + "...")

loop = terminal("while sleep 50; do :; done &", sleep=1)
tab = terminal(running=r"tail -F $'a\tb'", tail=1)
record(loop, terminal(folder="/"), tab, terminal("rmdir ~/gone", folder="gone"), safe=safe)
reopen("? sim", r"tail -F a\tb")
assert tmux.names("root") == ["/"]
wait_until(lambda: tmux.names("unknown") == ["bash"], "tmux to name a window itself")

# These mean something to tmux or to bash. Each is tried as its session's first window and its second.
odd = [
    "#(touch ~/pwned)", "$(touch ~/pwned)", "#{pane_id} #S ## #, #} #", "#[bold] ##[x] ###[ [#]",
    ";", "a;", "a ; b;;", r"a\;", "a\\", "-d", "--", "{", "}", "{end}", "$", "1", " ", "~ %H & *",
    "it's \"é\"",
]
desk = []
for at, text in enumerate(odd):
    write("text", text)
    desk += [terminal('forty note -- "$(< ~/text)"', folder=f"odd{at}") for _ in range(2)]
record(*desk, a)
reopen("? redo figure 3")
for at, text in enumerate(odd):
    assert tmux.names(f"odd{at}") == [text, text], (text, tmux.names(f"odd{at}"))
for window in tmux.windows():
    folder = os.path.realpath(window.session)
    wait_until(lambda: os.readlink(f"/proc/{window.pid}/cwd") == folder, folder)
assert not os.path.exists("pwned")
