#!/usr/bin/env python3
"""What she tells a note by --secret and --not-secret lasts until she says otherwise."""
import random
from desk import HOME, Terminal, expect, forty, install, record, stored_note, variables, wait_for

VALUES = {"SITE": b"site-value", "MAX_TOKENS": b"tokens-value"}

install()
site = Terminal("sim")
site.run("export SITE=hunter2222; forty note --secret SITE one; forty note two")
assert b"hunter2222" not in stored_note(site) and "hunter2222" not in record(site)
site.run("forty note --not-secret SITE three")
expect(record(site), "export SITE=hunter2222\n")

tokens = Terminal("sim")
tokens.run("forty note --not-secret MAX_TOKENS rerun with MAX_TOKENS=200000; forty note; forty note")
expect(forty("notes").stdout, "\trerun with MAX_TOKENS=200000\n")
assert "200000" not in record(tokens)
expect(record(tokens, options=["--not-secret", "MAX_TOKENS"]), "rerun with MAX_TOKENS=200000\n")

# A recording's --not-secret frees a command's variable, but the restored note still hides it.
freed = Terminal("sim")
freed.run("export SITE=hunter2222")
freed.run("forty note --secret SITE at hunter2222")
freed.start("sleep 700 &", "sleep")
plan = record(freed, safe=["sleep"])
assert "hunter2222" not in plan and "\n  (" not in plan, plan
expect(plan, "exec sleep 700) &\n")
expect(
    record(freed, safe=["sleep"], options=["--not-secret", "SITE"]),
    "\n  forty_open_note 'at <SITE>' --secret=SITE\n",
    "\n  export SITE=hunter2222\n",
    "\n  (exec sleep 700) &\n",
)
after = Terminal()
after.run(". ./plan.sh 1")
assert variables(wait_for(after.pid, "sleep")[0], "SITE") == ["hunter2222"]
expect(forty("notes").stdout, f"{after.pid}\t{HOME}/sim\tat <SITE>\n")
assert b"hunter2222" not in stored_note(after)

# Her last word on each name holds, whatever comes between, and after a restoration too.
random.seed(4)
for _ in range(30):
    terminal, is_secret, typed = Terminal(), {}, []
    terminal.run("export SITE=site-value MAX_TOKENS=tokens-value")
    for _ in range(8):
        names = random.sample(list(VALUES), random.choice([0, 0, 1, 2]))
        named = {name: random.random() < 0.5 for name in names}
        options = [f"--{'' if secret else 'not-'}secret={name}" for name, secret in named.items()]
        step = random.choice(["", "text", "''", "--for $$", "--for $$ text", "--clear", "restore"])
        if step == "restore":
            # A recording's options are passed on, but they take back no --secret of the note's.
            terminal.run("forty note")
            record(terminal, options=options)
            terminal = Terminal()
            terminal.run("export SITE=site-value MAX_TOKENS=tokens-value; . ./plan.sh 1")
            named = {name: secret or is_secret.get(name, False) for name, secret in named.items()}
        else:
            terminal.run(f"forty note {' '.join(options)} {step}")
        is_secret = {} if step == "--clear" else {**is_secret, **named}
        typed.append((options, step))

        for name, value in VALUES.items():
            assert not (is_secret.get(name) and value in stored_note(terminal)), (name, typed)
        if random.random() < 0.5:
            terminal.run("forty note")
            for name, value in VALUES.items():
                is_hidden = is_secret.get(name, name == "MAX_TOKENS")
                assert (value not in stored_note(terminal)) == is_hidden, (name, typed)

# The plan renews a note when its foreground command ends. That undoes nothing she has said since.
busy = Terminal()
busy.run("export MAX_TOKENS=tokens-value; forty note --not-secret MAX_TOKENS")
busy.start("tail -f /dev/null", "tail")
record(busy, safe=["tail"], options=["--not-secret", "MAX_TOKENS", "--secret", "SITE"])
after = Terminal()
after.run("export SITE=site-value")
after.start(". ./plan.sh 1", "tail")
assert forty("note", "--for", after.pid, "--secret", "MAX_TOKENS", "--not-secret", "SITE").returncode == 0
after.press("C-c")
after.run(":")
assert b"tokens-value" not in stored_note(after) and b"site-value" in stored_note(after)
