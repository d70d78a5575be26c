#!/usr/bin/env python3
"""Only the programs on the safe list are enabled, whatever a process calls itself."""
import os
import shutil
from desk import HOME, Terminal, expect, record, wait_for, write

write("bin/notebook", "#!/bin/sh\nsleep 700\n", 0o755)
write("deploy", "#!/usr/bin/env dash\nsleep 700\n", 0o755)
shutil.copy("/bin/sleep", "tail")
shutil.copy("/bin/sleep", "bin/upgraded")

terminal = Terminal()
for line in [
    "notebook lab &",
    "./deploy &",
    "dash deploy &",
    "./tail 701 &",
    "(exec -a tail sleep 702) &",
    "upgraded 703 &",
    "/usr/bin/tail -f ./deploy &",
]:
    terminal.run(line)
wait_for(terminal.pid, "sleep", 4)
wait_for(terminal.pid, "upgraded")
wait_for(terminal.pid, "tail", 2)
os.remove("bin/upgraded")
shutil.copy("/bin/sleep", "bin/upgraded")

plan = record(terminal, safe=["notebook", "dash", "tail", "upgraded"])
enabled = [line.strip() for line in plan.splitlines() if line.startswith("  (")]
assert enabled == [
    f"(exec /bin/sh {HOME}/bin/notebook lab) &",
    "(exec dash deploy) &",
    "(exec /usr/bin/tail -f ./deploy) &",
], plan
expect(
    plan,
    "REVIEW: ./deploy isn't on your safe list.\n  # (exec dash ./deploy) &",
    "REVIEW: ./tail isn't on your safe list.",
    "REVIEW: tail doesn't lead to the file that's running.",
    "REVIEW: upgraded has been replaced",
)
assert "\n  (" not in record(terminal, safe=[])

# A script isn't taken for its interpreter if an option has a slash, or if a shim like pyenv's has
# started the interpreter by its whole path.
write("with_option", "#!/usr/bin/env -S bash --rcfile /dev/null\nsleep 700; :\n", 0o755)
write("shims/dash", '#!/bin/sh\nPATH=/usr/bin exec /usr/bin/dash "$@"\n', 0o755)
terminal = Terminal()
terminal.run("./with_option &")
terminal.start("PATH=$PWD/shims:$PATH ./deploy &", "sleep", 2)
plan = record(terminal, safe=["bash", "dash"])
assert "\n  (" not in plan, plan
expect(plan, "./with_option isn't on your safe list.", "./deploy isn't on your safe list.")

# Without a PATH, there's no telling which program a bare name was.
terminal = Terminal()
terminal.start("env -i sleep 99", "sleep")
plan = record(terminal, safe=["sleep"])
reviews = [line for line in plan.splitlines() if line.startswith("  # REVIEW:")]
assert reviews == ["  # REVIEW: It had no PATH to find sleep by."] and "\n  (" not in plan, reviews
