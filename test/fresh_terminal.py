#!/usr/bin/env python3
"""The whole plan is only opened from a fresh terminal, so one's variables don't reach the others."""
import atexit
import os
import shutil
from desk import (
    HOME, Terminal, Tmux, end_session, install, record, variables, wait_for, wait_until, write,
)

tmux = Tmux()
install()
os.mkdir("venv")
shutil.copy("/bin/sleep", "venv")
one, two = Terminal("sim"), Terminal("paper")
one.run("export DB=prod PATH=~/venv:$PATH; forty note one")
two.start("sleep 700", "sleep")
record(one, two, safe=["sleep"])


def outcome(shell, line="bash ~/plan.sh"):
    """Types a line, and returns its exit code and its standard error."""
    shell.type(f"{line} 2> ~/errors; echo $? > ~/next; mv ~/next ~/code")
    wait_until(lambda: os.path.exists("code"), line)
    with open("code") as code, open("errors") as errors:
        os.remove("code")
        return int(code.read()), errors.read()


def expect_refusal(*typed):
    before = tmux.sessions()
    code, errors = outcome(*typed)
    after = tmux.sessions()
    assert (code, after) == (2, before) and "fresh terminal" in errors, (typed, code, after)


def expect_clean_paper():
    [window] = [each for each in tmux.windows() if each.session == "paper"]
    atexit.register(end_session, window.pid)
    [sleep] = wait_for(window.pid, "sleep")
    assert os.readlink(f"/proc/{sleep}/exe") == os.path.realpath("/bin/sleep")
    assert variables(sleep, "DB") == [None]


tried = Terminal(**tmux.environment)
tried.run(". ~/plan.sh 1")
expect_refusal(tried)

assert outcome(Terminal(**tmux.environment)) == (0, "")
assert tmux.sessions() == ["paper", "sim"]
expect_clean_paper()

tmux.ask("kill-session", "-t", "=paper")
[restored] = tmux.windows()
restored.wait_to_show("\none\n")
expect_refusal(restored)

tmux.ask("new-window", "-t", "=sim:")
code, errors = outcome(tmux.windows()[-1])
assert code == 1 and errors.startswith("Skipped sim"), errors
expect_clean_paper()

# However a shell was restored, neither it nor a shell that it starts opens the plan.
busy = Terminal("busy")
busy.start("export DB=prod; tail -f /dev/null", "tail")
write("busy.sh", record(busy, safe=["tail"]))
record(one, two, safe=["sleep"])
os.symlink("/bin/bash", "bin/zsh")
ways_to_open = ["bash ~/plan.sh", ". ~/plan.sh", "bash -c 'bash ~/plan.sh'", "exec bash\n. ~/plan.sh"]
tmux.keep_running()
for name in ["sim", "paper"]:
    tmux.ask("kill-session", "-t", f"={name}")

for shell, startup, key in [
    ("/bin/bash", "", "C-c"),
    ("/bin/bash", "PROMPT_COMMAND=(: :)", "C-z"),
    ("/bin/bash", "readonly PROMPT_COMMAND", "C-z"),
    (f"{HOME}/bin/zsh", "", "C-c"),
]:
    write(".bashrc", startup)
    tmux.environment["SHELL"] = shell
    [window] = tmux.open("busy.sh")
    wait_for(window.pid, "tail")
    window.press(key)
    write(".bashrc", "")
    window.type("echo rea''dy")
    window.wait_to_show("ready")
    for line in ways_to_open:
        expect_refusal(window, line)
    tmux.ask("kill-session", "-t", "=busy")

# One terminal can still be restored there, and what marks that shell isn't taken for her own.
tried.start(". ~/plan.sh 2", "sleep")
assert "FORTY" not in record(tried, safe=["sleep"]).partition("\n}")[0]
record(one, two, safe=["sleep"])

# A number that isn't in the plan restores nothing.
mistyped = Terminal(**tmux.environment)
mistyped.run(". ~/plan.sh 99")
assert outcome(mistyped, "bash ~/busy.sh") == (0, "")
wait_for(tmux.windows()[0].pid, "tail")

# A tmux that a restored shell started would give its variables to every window, whoever opens them.
server = tmux.ask("display-message", "-p", "#{pid}").strip()
tmux.ask("kill-server")
wait_until(lambda: not os.path.exists(f"/proc/{server}/cwd"), "tmux to end")
starter = Terminal(**tmux.environment)
starter.run(". ~/plan.sh 1; tmux new-session -d -s mine")
expect_refusal(Terminal(**tmux.environment), "bash ~/busy.sh")
expect_refusal(tmux.windows()[0], "bash ~/busy.sh")
