# Reviews

## 2027-01-07, of e0b3dee

Four bugs. Each was seen in the built program, with real bash 5.2 terminals and tmux 3.3a.

### Bugs, worst first

**1. A command gets back a startup file's variable that she had taken away, even a secret.**

- Input: ~/.bashrc has `export API_KEY=prod-key-123 CUDA_VISIBLE_DEVICES=0`, and sleep is on the safe
  list. In a terminal that got those from .bashrc, type `unset API_KEY CUDA_VISIBLE_DEVICES`, then
  `sleep 700`. Record from a fresh terminal. Restore by `bash plan.sh` or `. ./plan.sh 1`.
- Right: the sleep has neither variable, or is left for review. NOTES.md's rule 14 says that "each
  restored command gets just the variables that it had", and README.md says so too.
- Seen: `to review: 0`, the plan names neither variable, and the restored sleep has both. A
  `forty note` after the `unset` doesn't help. `env -u API_KEY sleep 701` gets the key too, and so
  does `env -i PATH=/usr/bin sleep 703`.
- It can change which program runs. With `OLD=$PATH; export PATH=~/conda/bin:$PATH` in .bashrc, and
  a sleep in that folder, type `PATH=$OLD`, then `sleep 702`. /usr/bin/sleep was running, and the
  plan starts ~/conda/bin/sleep unasked.

**2. A script that isn't on the safe list is enabled, as if it were its interpreter.**

- Input: the safe list has only `python3`. A virtual environment in `~/my thesis/.venv` has a command
  `sweep`. Activate it, and type `sweep --all`. Since the path has a space, pip begins that file with:

      #!/bin/sh
      '''exec' "/home/ada/my thesis/.venv/bin/python3" "$0" "$@"
      ' '''

- Right: `REVIEW: sweep isn't on your safe list.`, which is what the same command gets in `~/thesis`.
  NOTES.md says that "a script that's run by its `#!` line has to be listed itself".
- Seen: it's enabled, and `bash plan.sh` runs the sweep again. With only `sweep` on the list, it's
  disabled, since "python3 isn't on your safe list".
- `./q.py` is judged wrongly in both ways too, if it begins `#!/usr/bin/env -S python3 -W "ignore"`.

**3. A plan that's piped to bash opens empty windows, and reports success.**

- Input: record a terminal in ~/sim that has a note and runs an enabled `tail -f log`. Run
  `bash < plan.sh`. `forty PID | bash` and `bash <(forty PID)` do the same.
- Right: the terminal is restored, or the plan says that it has to be run as a file and opens nothing.
- Seen: it prints `tmux attach -t sim`, and exits with 0. The window has its name, but is a bare
  prompt in the caller's folder, with no note, no command and no message. A proper `bash plan.sh`
  then says `Skipped sim`.

**4. No note can be made if the notes' folder is a link to an ordinary folder.**

- Input: with umask 022, `mkdir -p ~/kept ~/.local/state; ln -s ~/kept ~/.local/state/forty`, then
  `forty note hi`.
- Right: the note is saved, as it is after `chmod 700 ~/kept`, or she's told to make the folder private.
- Seen: `access is denied` and exit code 2, for a folder that she owns and can write.

### For the owner to decide

These follow the rules as they're written, but could hurt. Each was tried.

- **Scripts' windows can't be told apart.** `jupyter lab` and `tensorboard --logdir runs`, both in
  ~/.local/bin, are named after their interpreter and path, as `python3 /home/ada/.local/bi...`.
  Should the name begin at the script, which is the program that the safe list judges?
- **A new text forgets a note's `--secret`.** After `export SITE=hunter2222`,
  `forty note --secret SITE one` and `forty note two`, the plan has `export SITE=hunter2222`.
- **Renewing a note forgets its `--not-secret`, and spoils its text for good.** After
  `forty note --not-secret MAX_TOKENS rerun with MAX_TOKENS=200000`, a bare `forty note` leaves
  `MAX_TOKENS=<MAX_TOKENS>`. With README.md's PROMPT_COMMAND line, that happens at the next prompt.
- **What a terminal's shell started with is lost without a word.** If it inherited VIRTUAL_ENV and a
  staging DB_URL, its command is enabled. It comes back without them, or with the new shell's
  production DB_URL. NOTES.md's "a command that had a secret only starts if that variable is set
  again" is only true of a changed one.
- **Part of a line looks like all of it.** `for s in 700 701; do sleep $s; done`, a function and a
  sourced script each come back as their current step, enabled, with no `?`. `sleep 700 3< log` is
  enabled without its file. `x=$(sleep 700)` doesn't come back, and its window has no `?` either.
- **Some variables that she set are dropped from an enabled command.** That's silent for `export UID`
  and `LINES=100 TERM=vt100 cmd`. `env a.b=1 cmd` gets a comment, but no REVIEW line.
- **A password in an argument now shows in tmux's status line too,** as in
  `curl -m 20 -uada:hunter22 h...`.
- **These secrets are written in the plan:** an exported
  `AZURE_STORAGE_CONNECTION_STRING='AccountName=a;AccountKey=…'`; a secret URL's password, given alone
  as an argument; the notes `use 'API_KEY=abcdef123'` and `API_KEY="abc def ghijkl"`, where the quotes
  are part of the text; and a value that a note left out, in the arguments of a command, if no
  running process shows that variable.
- **A window with nothing to be named after has no `?`,** as NOTES.md's open question says.

### Tried, and found right

- Every byte but NUL in an argument and a variable. Recording a restored terminal again, and Ctrl-Z,
  `fg` and Ctrl-C there. Restoring under 17 startup files, with `set -u`, POSIX mode, a DEBUG trap,
  aliases, and PROMPT_COMMAND as an array, exported or read-only.
- top, watch, man, less, node, `nohup`, `timeout`, `time`, `coproc` and a here-string.
- Names with tmux's formats, Persian, Chinese and emoji, and a tmux that renames and renumbers
  windows. One repository inside another, and projects whose names clash.
- A note cut at every length. Links for HOME, ~/.local, the safe list and the plan. `-o` on a file, a
  folder and a dangling link.
- 700 recordings beside 700 notes, while thousands of processes started and ended. A command of
  100,000 arguments, with 20,000 variables or 3,000 secrets, was recorded in under 2 s.

zsh isn't installed, and another user's processes, as under sudo, weren't tried.
