#!/usr/bin/env python3
"""No secret is stored in a note, or gets from one into the plan."""
from desk import HOME, Terminal, expect, forty, install, record, stored_note, stored_notes

install()
terminal = Terminal()
terminal.run("export API_KEY=abcdef123456 SITE=hunter2222 A=1")
terminal.run("export FLAGS=-p$API_KEY DIRENV_DIFF=$(echo -n $API_KEY | base64)")
terminal.run("forty note 'try abcdef123456 at hunter2222'")
assert b"abcdef123456" not in stored_note(terminal) and b"YWJjZGVm" not in stored_note(terminal)
assert b"API_KEY" in stored_note(terminal) and b"hunter2222" in stored_note(terminal)

# What's kept of an earlier note is searched again, even if the shell has since lost the variable.
terminal.run("unset SITE")
assert forty("note", "--for", terminal.pid, "--secret", "SITE").returncode == 0
assert b"hunter2222" not in stored_note(terminal)
expect(forty("notes").stdout, "\ttry <API_KEY> at <SITE>\n")

# A variable that she exempted is kept by a note that takes none.
terminal.run("export MAX_TOKENS=100000 SORT_KEY=by-$API_KEY")
terminal.run("forty note --not-secret MAX_TOKENS --not-secret SORT_KEY")
assert forty("note", "--for", terminal.pid, "count").returncode == 0
assert b"100000" in stored_note(terminal) and b"abcdef123456" not in stored_note(terminal)
terminal.run("forty note")
assert b"100000" in stored_note(terminal) and b"abcdef123456" not in stored_note(terminal)
terminal.run("forty note --secret MAX_TOKENS")
assert b"100000" not in stored_note(terminal)

# A secret that only a running command, or its helper, has is found as a recording would find it.
terminal.start("dash -c 'TOKEN=hush-1 sleep 700; :' DB_PASSWORD=hush-2 &", "sleep")
terminal.run("export COPY=hush-1; forty note hush-1 hush-2 PASSCODE=hush-3")
assert b"hush" not in stored_note(terminal)
expect(forty("notes").stdout, "\t<TOKEN> <DB_PASSWORD> PASSCODE=<PASSCODE>\n")
assert len(stored_notes()) == 1  # No earlier one was left beside it.

# So is one that only the rest of forty's own pipeline has.
piped = Terminal("sim")
piped.run("TOKEN=hush-12345 sh -c 'echo; sleep 2' | { read; exec forty note hush-12345; }")
expect(forty("notes").stdout, f"{piped.pid}\t{HOME}/sim\t<TOKEN>\n")

# A recording applies its own secrets to a note, and names what was left out of it.
terminal = Terminal()
terminal.run("export API_KEY=abcdef123456 SITE=hunter2222 A=1")
terminal.run("forty note 'try abcdef123456 at hunter2222'")
for options in [[], ["--not-secret", "API_KEY"]]:
    plan = record(terminal, options=["--secret", "SITE", *options])
    assert "abcdef123456" not in plan and "hunter2222" not in plan, plan
    expect(plan, "try <API_KEY> at <SITE>\n", "secret: API_KEY\n", "secret: SITE\n", "export A=1\n")

# It does so with variables that are dropped too, and in every terminal.
inner, other = Terminal(), Terminal()
for line in ["bash --norc", "export LAB=hush-4", "forty note at $LAB", "exit"]:
    inner.run(line)
other.run("export NEAR=to-hush-4 MAX_TOKENS=100000; forty note --not-secret MAX_TOKENS hush-4")
plan = record(inner, other, options=["--secret", "LAB"])
assert "hush" not in plan and "100000" not in plan, plan
expect(plan, "# Note: at <LAB>\n", "# Note: <LAB>\n", "secret: NEAR\n", "secret: MAX_TOKENS\n")
expect(record(other, options=["--not-secret", "MAX_TOKENS"]), "export MAX_TOKENS=100000\n")

# A command that needs a secret stays disabled, though the note had the same value.
terminal.start("sleep 700 &", "sleep")
expect(record(terminal, safe=["sleep"]), "REVIEW: Its API_KEY is left out")

# What --secret left out of a note stays out, when it's renewed or a command there has it too.
terminal, other = Terminal(), Terminal()
terminal.run("export SITE=hush-5; forty note --secret SITE at $SITE; forty note")
terminal.start("dash -c 'sleep 700; :' SITE=hush-6 &", "sleep")
other.start("SITE=public sleep 700", "sleep")
plan = record(terminal, other, safe=["sleep"])
assert "hush" not in plan, plan
expect(plan, "# Note: at <SITE>\n", "secret: SITE\n", "export SITE=public\n", "\n  (exec sleep 700)\n")

# That lasts until she says otherwise, or clears the note.
for line in ["forty note --not-secret SITE", "forty note --clear; forty note anew"]:
    terminal.run(f"forty note --secret SITE; {line}")
    expect(record(terminal), "export SITE=hush-5\n")

# A secret of the terminal where she types it is hidden in another's note.
typist = Terminal()
typist.run(f"export TOKEN=hush-7; forty note --for {other.pid} $TOKEN")
expect(forty("notes").stdout, f"{other.pid}\t{HOME}\t<TOKEN>\n")
