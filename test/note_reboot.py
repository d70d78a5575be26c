#!/usr/bin/env python3
"""A restored terminal has its note again, so it comes back after the next reboot too."""
import os
from desk import (
    HOME, Terminal, Tmux, contents, expect, forty, install, processes, record, stored_notes,
    variables, wait_for, wait_until, write,
)

tmux = Tmux()
tmux.keep_running()
install()


def wait_for_note(window, folder, text):
    line = f"{window.pid}\t{folder}\t{text}\n"
    wait_until(lambda: forty("notes").stdout == line, line)
    wait_for(window.pid, "bash")
    wait_until(lambda: "forty" not in [name for _, name, _ in processes(window.pid)], "forty to end")


a, b = Terminal("sim"), Terminal("sim")
a.run("export VIRTUAL_ENV=$PWD/.venv PATH=$PWD/.venv/bin:$PATH")
a.run("forty note redo figure 3 &> ~/printed")
assert os.path.getsize("printed") == 0
assert forty("notes").stdout == f"{a.pid}\t{HOME}/sim\tredo figure 3\n"
write(".config/forty/safe", "sleep\ntail\n")
result = forty("-o", "first.sh", a.pid, b.pid)
assert (result.returncode, result.stderr) == (
    0,
    f"forty: couldn't see the variables of shell {b.pid} in {HOME}/sim\n"
    "forty: terminals: 2, commands: 0, to review: 0\n",
), result

venv = [f"{HOME}/sim/.venv", f"{HOME}/sim/.venv/bin:{HOME}/bin:/usr/bin:/bin"]
for plan in ["first.sh", "plan.sh"]:
    a, b = tmux.reboot(a, b, plan=plan)
    wait_for_note(a, f"{HOME}/sim", "redo figure 3")
    wait_until(lambda: os.readlink(f"/proc/{b.pid}/cwd") == f"{HOME}/sim", "the other window")
    record(a, b)
    a.wait_to_show("\nredo figure 3\n")
    assert a.at_prompt("VIRTUAL_ENV", "PATH") == venv
    assert b.at_prompt("VIRTUAL_ENV") == [None] and "figure" not in b.screen()

# Everything else is restored without forty.
os.remove("bin/forty")
a, b = tmux.reboot(plan="first.sh")
a.wait_to_show("\nredo figure 3\n")
assert a.at_prompt("VIRTUAL_ENV", "PATH") == venv
assert "bash:" not in a.screen() and forty("notes").stdout == ""
install()

# A restored foreground command isn't newer evidence, though it lacks the prompt's variables. The
# recording's options still apply, even to what a startup file sets, and to a PATH without forty.
busy = Terminal()
busy.run("sleep 700 &")
busy.start("tail -f /dev/null | tail", "tail", 2)
busy.press("C-z")
wait_for(busy.pid, "tail", 2, state="T")
busy.run("export A=1 MAX_TOKENS=9 PATH=/bin; ~/bin/forty note --not-secret MAX_TOKENS KEY=hush-0 x")
busy.start("fg", "tail", 2)
options = {"safe": ["sleep", "tail"], "options": ["--secret", "SITE", "--not-secret", "MAX_TOKENS"]}
record(busy, **options)
for hook in ["", "PROMPT_COMMAND='~/bin/forty note'", "readonly PROMPT_COMMAND"]:
    write(".bashrc", hook)
    [window] = tmux.reboot(busy)
    jobs = wait_for(window.pid, "sleep") + wait_for(window.pid, "tail", 2)
    assert [variables(job, "A", "MAX_TOKENS") for job in jobs] == [[None, None]] * 3
    wait_for_note(window, HOME, "KEY=<KEY> x")
    expect(record(window, **options), "export A=1\n", "export MAX_TOKENS=9\n")

write(".bashrc", "export SITE=hush-1")
[window] = tmux.reboot()
wait_for(window.pid, "tail", 2)
assert forty("note", "--for", window.pid, "newer").returncode == 0
window.press("C-c")
wait_until(lambda: "tail" not in [name for _, name, _ in processes(window.pid)], "tail to end")
assert window.at_prompt("A", "MAX_TOKENS", "PATH") == ["1", "9", "/bin"]
wait_for_note(window, HOME, "newer")
assert not any(b"hush" in contents(path) for path in stored_notes())

# From then on, a command is newer evidence again.
window.press("C-d", "unset A; sleep 701 &", "Enter")
wait_for(window.pid, "sleep", 2)
assert "A=1" not in record(window, **options)
