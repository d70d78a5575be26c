#!/usr/bin/env python3
"""Arguments come back byte for byte from a real bash, in any locale."""
import os
import random
import shutil
from desk import Terminal, arguments, read, record, write

chance = random.Random(40)
awkward = b"'\"\\$`!#~*?{}[]()<>|&; \n\t\r=-%a7\x01\x7f\x80\xc3\xa9\xff"
words = [b"", b"\n", b"end\n\n", b"~", b"{a,b}", b"!!", b"$(touch pwned)", "thèse".encode()]
words += [bytes([byte]) for byte in range(1, 256)]
words += [bytes([byte]) + b"7'" for byte in range(1, 256)]
words += [bytes(chance.choices(awkward, k=chance.randrange(12))) for _ in range(2000)]
words += [bytes(range(1, 256)) * 514, b""]  # That's almost the longest that Linux allows.
write("words", b"".join(word + b"\0" for word in words))

before = Terminal()
before.run("LC_ALL=C mapfile -d '' words < words")
[pid] = before.start("""dash -c 'read line' "${words[@]}" """, "dash")
expected = [b"dash", b"-c", b"read line", *words]
assert arguments(pid) == expected
record(before, safe=["dash"])

for locale in ["C", "C.UTF-8"]:
    after = Terminal(LC_ALL=locale)
    after.run("dash() { false; }; alias dash=false")
    [pid] = after.start(". ./plan.sh 1", "dash")
    assert arguments(pid) == expected, locale

# So do a variable's value, a name that `exec` could take for an option, and words that are operators.
value = bytes(range(1, 256))
write("value", value + b"\0")
os.mkdir("bin")
shutil.copy("/bin/dash", "bin/-l")
before = Terminal()
before.run("LC_ALL=C mapfile -d '' value < value; export ODD=$value")
[pid] = before.start("-l -c 'read line' '&&' '2>&1' '}' '#' 2 2> /dev/null", "-l")
record(before, safe=["-l"])
[again] = Terminal().start(". ./plan.sh 1", "-l")
assert arguments(again) == arguments(pid)
assert b"ODD=" + value in read(again, "environ").split(b"\0")
