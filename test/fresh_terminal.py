#!/usr/bin/env python3
"""The whole plan is only opened from a fresh terminal, so one's variables don't reach the others."""
import atexit
import os
import shutil
import subprocess
from desk import Terminal, Tmux, end_session, install, record, variables, wait_for, wait_until

tmux = Tmux()
install()
os.mkdir("venv")
shutil.copy("/bin/sleep", "venv")
one, two = Terminal("sim"), Terminal("paper")
one.run("export DB=prod PATH=~/venv:$PATH; forty note one")
two.start("sleep 700", "sleep")
record(one, two, safe=["sleep"])


def sessions():
    command = ["tmux", "list-sessions", "-F", "#S"]
    return subprocess.run(command, env=tmux.environment, capture_output=True, text=True).stdout.split()


def outcome(type_line, line="bash ~/plan.sh"):
    """Types a line, and returns its exit code and its standard error."""
    type_line(f"{line} 2> ~/errors; echo $? > ~/next; mv ~/next ~/code")
    wait_until(lambda: os.path.exists("code"), line)
    with open("code") as code, open("errors") as errors:
        os.remove("code")
        return int(code.read()), errors.read()


def expect_refusal(*typed):
    before = sessions()
    code, errors = outcome(*typed)
    assert (code, sessions()) == (2, before) and "fresh terminal" in errors, (typed, code, sessions())


def in_window(window):
    return lambda line: window.press(line, "Enter")


def expect_clean_paper():
    [window] = [each for each in tmux.windows() if each.session == "paper"]
    atexit.register(end_session, window.pid)
    [sleep] = wait_for(window.pid, "sleep")
    assert os.readlink(f"/proc/{sleep}/exe") == os.path.realpath("/bin/sleep")
    assert variables(sleep, "DB") == [None]


tried = Terminal(**tmux.environment)
tried.run(". ~/plan.sh 1")
expect_refusal(tried.type)

assert outcome(Terminal(**tmux.environment).type) == (0, "")
assert sessions() == ["paper", "sim"]
expect_clean_paper()

tmux.ask("kill-session", "-t", "=paper")
[restored] = tmux.windows()
restored.wait_to_show("\none\n")
expect_refusal(in_window(restored))

tmux.ask("new-window", "-t", "=sim:")
code, errors = outcome(in_window(tmux.windows()[-1]))
assert code == 1 and errors.startswith("Skipped sim"), errors
expect_clean_paper()
