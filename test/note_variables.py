#!/usr/bin/env python3
"""Noted variables come back at the prompt, unless there's newer evidence. Commands keep their own."""
from desk import Terminal, expect, install, record, variables, wait_for, write

install()
write("log", "")


def sleeps(terminal, count):
    return [variables(job, "A", "B") for job in wait_for(terminal.pid, "sleep", count)] if count else []


def check(typed, prompt, text="x"):
    """Types the lines, and expects these values of A and B at the prompt once it's restored."""
    before = Terminal()
    for line in typed:
        before.run(line)
    had = sleeps(before, " ".join(typed).count("sleep"))
    plan = record(before, safe=["sleep"])

    after = Terminal()
    assert after.at_restored_prompt("A", "B") == prompt, (typed, plan)
    assert sleeps(after, len(had)) == had, (typed, plan)
    assert (f"\n{text}\r\n".encode() in after.output) == bool(text), (typed, after.output)
    return had


had = check(["sleep 700 & export A=1 B=1; forty note x", "export B=2", "sleep 701 &"], ["1", None])
assert had == [[None, None], ["1", "2"]]

# Without a text, only the variables are renewed.
check(["export A=1; forty note x", "unset A; export B=2; forty note"], [None, "2"])
check(["export A=1; said=$(forty note x 2>&1; :)"], ["1", None])

# Something newer wins over a note, even if it's on the same line.
check(["export A=1 B=1; forty note x; export B=2; sleep 700 &"], ["1", "2"])
check(["sleep 700 &", "export A=1 B=1; forty note x", "env -u B bash --norc"], ["1", None])
check(["export A=1 B=1; forty note x", "unset B; exec bash --norc"], ["1", None])
check(["bash --norc", "export A=1; forty note x", "A=2 B=2 exec bash --norc"], ["2", "2"])

# A note wins over something older.
check(["export A=1 B=1; sleep 700 &", "export A=2; unset B; forty note x"], ["2", None])
check(["A=1 B=1 bash --norc", "export A=2; unset B; forty note x"], ["2", None])

# They go with the shell where they were noted, and the text stays.
check(["bash --norc", "export A=1", "forty note inner", "exit"], [None, None], text="inner")
check(["bash --norc", "export A=1; forty note x", "exit", "bash --norc"], [None, None])

# A helper takes none, and keeps the earlier ones. So does --for.
check(["export A=1; forty note", "B=2 dash -c 'forty note x; :'"], ["1", None])
check(["export A=1; forty note", "export B=2; forty note --for $$ x"], ["1", None])
editor = Terminal(SHELL="/bin/bash")
editor.run("export A=1; forty note")
editor.start("vim -u NONE notes", "vim")
editor.start(":sh", "bash", 2)
editor.run("export A=2 B=2; forty note in vim")
plan = record(editor)
expect(plan, "# Note: in vim\n", "export A=1\n")
assert "=2" not in plan, plan

# They're under the rules for a prompt's variables.
terminal = Terminal(GONE="1")
terminal.run("f() { :; }; export -f f; export DISPLAY=:9 PROMPT=% PROMPT_COMMAND=: A=1")
terminal.run("unset GONE; forty note x")
function = record(terminal).partition("terminal_1()")[2].partition("}")[0]
assert function.count("\n  export") == 1 and "GONE" not in function, function
expect(function, "can't be exported: BASH_FUNC_f%%\n")

# Recording from that terminal drops them all.
terminal.run("unset A; export B=2; forty $$ > own.sh")
with open("own.sh") as file:
    plan = file.read()
assert "A=1" not in plan, plan
expect(plan, "# Note: x\n", "export B=2\n")

# So does recording through a helper there, even one whose own variables show nothing.
terminal.run("export A=1; forty note; unset A; (forty $$; :) > own.sh")
with open("own.sh") as file:
    assert "A=1" not in file.read()

# A busy terminal is noted from another, and its command doesn't get the prompt's variables.
busy, other = Terminal(), Terminal()
[tail] = busy.start("tail -f log", "tail")
busy.press("C-z")
wait_for(busy.pid, "tail", state="T")
busy.run("export A=1; forty note")
busy.start("fg", "tail")
other.run(f"export Z=9; forty note --for {tail} watch the loss")
plan = record(busy, safe=["tail"])

after = Terminal()
[tail] = after.start(". ./plan.sh 1", "tail")
assert variables(tail, "A", "Z") == [None, None], plan
after.press("C-c")
after.run(":")
assert b"\nwatch the loss\r\n" in after.output
assert after.at_prompt("A", "Z") == ["1", None], plan
