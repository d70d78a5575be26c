#!/usr/bin/env python3
"""A note's text is shown again after the reboot, and runs nothing."""
import os
from desk import (
    HOME, Terminal, contents, end_session, expect, forty, install, record, stored_notes, wait_for,
)

install()

# A note that's cut short is reported, until a new one replaces it.
terminal = Terminal()
terminal.run("forty note one")
[stored] = stored_notes()
os.truncate(stored, os.path.getsize(stored) // 2)
result = forty(terminal.pid)
assert result.returncode == 1, result
expect(result.stderr, f"the note of shell {terminal.pid} is damaged\n")
expect(result.stdout, f"# was shell {terminal.pid}\n  # NOT RECORDED: its note is damaged.\n")

terminal.run("forty note two")
expect(record(terminal), "# Note: two\n")
terminal.run("forty note --clear three; echo code $?")
assert b"code 2" in terminal.output and forty("notes").stdout.endswith("\ttwo\n")
terminal.run("forty note --clear")
assert forty("notes").stdout == "" and stored_notes() == []
assert forty("note", "three").returncode == 2 and stored_notes() == []

# An empty text leaves only the variables, which are renewed.
emptied = Terminal("sim")
emptied.run("export A=1; forty note hi")
emptied.run("unset A; export B=2; forty note ''")
assert forty("notes").stdout == ""
plan = record(emptied)
expect(plan, "\n  export B=2\n", "\n  forty_name_window 1 sim\n")
assert "export A=" not in plan and "# Note:" not in plan, plan

# It's listed though its folder is gone, and isn't cleared if the options clash.
lost = Terminal("sim/gone")
lost.run("forty note lost")
os.rmdir("sim/gone")
assert forty("notes").stdout == f"{lost.pid}\t(no folder)\tlost\n"
lost.run("forty note --clear --secret A --not-secret A 2> ~/errors; echo code $?")
assert b"code 2" in lost.output, lost.output
assert contents("errors") == b"forty: A is named by both --secret and --not-secret\n"
assert forty("notes").stdout == f"{lost.pid}\t(no folder)\tlost\n"
end_session(lost.pid)

# It takes one line and runs nothing, whatever is in it, and is shown even if the folder is gone.
hostile = Terminal("gone")
hostile.run(r"forty note $'$(touch ~/pwned)\ntouch ~/pwned #\e[2J'")
shown = r"$(touch ~/pwned)\ntouch ~/pwned #\x1b[2J"
assert forty("notes").stdout == f"{hostile.pid}\t{HOME}/gone\t{shown}\n"
assert "\x1b" not in record(hostile)
end_session(hostile.pid)
os.rmdir("gone")

after = Terminal()
after.run(". ./plan.sh 1")
assert f"\n{shown}\r\n".encode() in after.output and b"\x1b" not in after.output, after.output
assert forty("notes").stdout == f"{after.pid}\t{HOME}\t{shown}\n"
assert not os.path.exists("pwned")
end_session(after.pid)

# It isn't taken for an option or a format, and her own `forty` isn't run in place of the program.
for text in ["--clear", "-n %s\\c", "it's `touch pwned` !! *"]:
    assert forty("note", "--for", terminal.pid, "--", text).returncode == 0
    record(terminal)
    after = Terminal()
    after.run("forty() { touch pwned; }; alias forty='touch pwned'; set -eu")
    after.run(". ./plan.sh 1")
    assert f"\n{text}\r\n".encode() in after.output, after.output
    expect(forty("notes").stdout, f"{after.pid}\t{HOME}\t{text}\n")
    assert not os.path.exists("pwned")

# It stays with its terminal when the first shell there is replaced.
editor = Terminal(SHELL="/bin/bash")
editor.run("forty note chapter 2")
editor.start("exec vim -u NONE notes", "vim")
editor.start(":sh", "bash")
expect(forty("notes").stdout, f"{wait_for(editor.pid, 'bash')[0]}\t{HOME}\tchapter 2\n")
