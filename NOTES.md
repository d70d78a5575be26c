# Notes

## Rules that must always hold

1. My arguments come back byte for byte, even empty ones and ones with newlines.
2. A helper is never restarted separately from the command that owns it. What a script starts in a
   tmux window can't be seen to be its helper, which is one of README.md's known limits.
3. Only programs on my safe list are enabled, and never when the record of them is doubtful, as it is
   if a command had a changed secret whose value forty itself didn't have. A note enables nothing.
4. A note's text runs nothing, whatever is in it. Nor does a disabled command, whatever is in its
   arguments, until I enable it.
5. No secret that forty recognizes is in the plan or in a note, even if I've said that some other
   variable isn't secret. Once I've told a note that a variable is secret, it never stores that
   variable's value, until I take that back or clear the note.
6. Every terminal that I name is in the plan, or I'm told why it isn't.
7. Recording disturbs nothing: it signals no process, runs no program and overwrites no file. Only
   `forty note` changes anything under ~/.local/state/forty, and it writes nowhere else.
8. In bash, nothing answers a startup file's question but me.
9. A note reaches only the terminal that it was made for, and that terminal's restoration, even when
   a process number is used again, before or after a reboot.
10. Each restored command gets just the variables that it had. It never gets one that it lacked from a
    note, or from among forty's own, apart from the new login's and the plan's.
11. A window is named from its own terminal alone, even if I take other numbers out of the plan's list,
    and no name can keep any part of a terminal from being restored.

## Other rules

Terminals and commands:

- A shell that she started by typing its name belongs to the same terminal, and what she types there
  is a command. A shell that a command started, as by `sudo -i` or vim's `:sh`, is a helper.
- The plan names the shell's own helpers, and processes whose owner ended, and doesn't restart them.
- A program that leaves its job's process group, as `timeout` does in `a | timeout 9 b` or inside
  `<(…)`, is shown as a command of its own. Its loose pipe disables it.
- If another command started this tool, as `xargs` would, that command is recorded like any other.
- A project is the nearest repository, or else the nearest folder with a build file, or else the
  terminal's own folder. The search stops below her home folder.

The safe list:

- `#` begins a comment line. With no list, nothing is enabled.
- `vim` matches what PATH finds by that name, and not `./vim`. A line with a slash matches a command
  that's spelled that way, in any folder.
- Listing `python3` enables `python3 x.py`. It also enables `./x.py` if that file has since been
  removed, lost its x bit or been given another `#!` line, since it then looks like `python3 ./x.py`.
- A script counts as pip's if it's for sh, and its second line is `exec INTERPRETER "$0" "$@"`.

A listed command is still disabled if:

- it's suspended, a subshell or unreadable, or its folder is gone;
- the name of the folder that it started in doesn't lead to the one where it is now. Its line goes
  where that name leads, unless that's nowhere, or the name goes through a link and the command is now
  in the folder of the shell that started it. Then it goes to the present folder;
- its environment, its shell's or this tool's couldn't be read, or its arguments hold a secret;
- it lacked a variable of this tool's that bash can't unset, such as `a.b`, or its PATH holds a secret
  and isn't this tool's;
- an argument is two or more spaces and nothing else, even if she typed it that way;
- its first argument doesn't lead to the file that's running, or that file has been replaced. That
  includes a name with no slash, if the command had no PATH;
- part of its pipeline has ended, it uses `<(…)`, or its input, output or errors are redirected to
  anything but /dev/null (output is written as `>>`, so enabling it never wipes a log);
- one of those three is a file that's open for both reading and writing. A connected `ssh` does that
  to its own output, so it's written without the redirection, and always left for review;
- its terminal's shell descends from a command in another recorded terminal, as an xterm's does and
  a tmux window's doesn't, or its shell is process 1;
- its terminal's outermost shell was started by a program in that terminal other than `login` or a
  shell, even through those. They're known by their process names, so a script that's run by its
  `#!` line is such a program. It's also listed among the processes that aren't restarted;
- a secret that's left out had replaced a value that the shell started with;
- one of its changed variables is a secret or holds one, and this tool wasn't started with the same
  value. That includes a name that can't be exported, but not one that belongs to the old login.

Variables:

- If neither a process nor a note shows a terminal's variables, the plan and standard error say so.
- Changes that all of a terminal's commands share are exported there, and the rest go with their own
  command. With only one command, `A=1 command` looks the same as `export A=1`. An `unset` only ever
  goes with a command. So does a PATH that only differs from this tool's.
- An exported function that this tool has and a command lacked is removed in that command's line.
- A command doesn't start if a variable that its line unsets or sets is read-only in the new shell.
- A prompt's other variables are exported after any command that didn't have them has started. For a
  foreground command, that's once it ends or is suspended, even by Ctrl-C.
- Variables that belong to the old shell or login, such as SHLVL, PS1 and SSH_AUTH_SOCK, are dropped
  without a comment in the plan. Exported functions are dropped too, and a comment names each.
- DISPLAY and PROMPT stay in a command's own line if they're set to something that the outermost shell
  didn't start with. They're never unset. PROMPT is dropped if the command was typed in a zsh, or an
  inner shell got that value from one.
- A secret's value is also hidden in a REVIEW line's old name for a folder. Where masking would still
  leave it showing in a command, the argument, or else the whole command, becomes `<...>`.
- An argument such as `API_KEY=…`, as for `env`, `make` or `docker -e`, counts as a variable if its
  name is given by `--secret`. So does one whose name is in capitals, up to its first space.
- A command that had a secret only starts if that variable is set again, as by a startup file.

Making a note:

- A note is its terminal's for as long as that terminal is open, whichever shells come and go there.
- Variables are only taken if one of the terminal's shells ran forty itself, or in a `$(…)`. A script,
  a loop in the background and a shell that a program owns, as after `exec vim`, are helpers.
- `--for` takes any process number in the terminal. It takes no variables even from her own.
- An empty TEXT removes the text and renews the variables. Text that begins with a dash follows `--`.
- The first `--` is never part of the text, wherever it is. A lone `-` and a negative number aren't
  options.
- Whatever is kept of an earlier note is searched for secrets again.
- A note's `--secret SITE` also hides the SITE of that terminal's commands, unless the recording has
  `--not-secret SITE`. So such a command may be left for review.
- The notes of closed terminals aren't removed, though nothing reads them again. Their folder can be
  emptied after a reboot, before the plan is run.
- A word of the text such as `API_KEY=…` counts as it does in an argument, even if she quoted the
  whole text when she typed it.
- Notes are found by HOME, and XDG_STATE_HOME is ignored. So a terminal that has changed HOME keeps
  its note where other terminals don't look.
- `forty notes` reports a damaged or unreadable note on standard error, and exits with 1.
- Control characters and invalid bytes in a text or a folder are shown as `\n`, `\t` or `\x1b`.

Noted variables:

- A note is itself newer evidence. What it lacks isn't exported for the terminal, if only older
  commands or shells had it. It goes in those commands' own lines.
- They're dropped while the shell where they were noted is suspended, and if a script or another
  helper records from that terminal. After `exec bash`, those that the new shell started with stay.
- A name that was noted before `exec bash` counts as changed until the note is cleared, whatever its
  value, and even if it's unset and exported again. So a secret one is under rule 3.
- A secret's name is dropped like any other variable, if something newer is seen without it.

Restoring:

- If a terminal's folder is missing by then, none of its commands run. Its note is still made again.
- A restored note is made by the forty that PATH finds before the plan exports anything. It's given
  the `--secret` and `--not-secret` names of both the recording and the note. If those disagree, the
  name is secret. It's made from the text as it was shown, which is searched for secrets again. Linux
  refuses a text of 128 KiB or more, so that's printed, with an error, and the restored terminal has
  no note.
- A restored foreground command isn't newer evidence than its terminal's restored note. The plan says
  so by `forty note --ahead`, and renews the note's variables once that command has ended.
- A restored shell exports FORTY_RESTORED, even if its folder is missing. So a shell that's started
  from it isn't fresh either. That, FORTY_PLAN and FORTY_TERMINAL are the plan's own variables, which
  are never recorded.
- A project whose name is already a tmux session is skipped, so a second run starts nothing twice.
- Windows open in her `$SHELL` if that's bash or zsh, and otherwise in bash.
- A bash window is restored just before its first prompt, after her own PROMPT_COMMAND. If that
  variable is read-only, it's restored as soon as ~/.bashrc ends.

Windows' names:

- After an UNKNOWN command, the next background job is tried, oldest first. A suspended job counts.
- A name's characters are Unicode code points, counted after escaping, so a cut may fall in an escape.
- tmux expands nothing in a name, even one that she has edited. An empty one leaves it to tmux.
- A named window has tmux's `allow-rename` turned off, so a program's output can't rename it.
