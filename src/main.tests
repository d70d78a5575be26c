// These tests run main on a simulated machine with a made-up /proc, for what's hard to arrange on a
// real one. The scripts in test/ use real shells.
import file_details
import io
import tasks
import server/scenarios {
  CommandResult, check_all_or_nothing, check_concurrent, main_host, read_file, run_command,
  write_file,
}

const boot_file = "/proc/sys/kernel/random/boot_id"

// Each ignores SIGTTOU, so that only its name and arguments say whether it's a shell.
fn write_stat(pid: Int, parent: Int, session: Int, name: Str, start_time: Int = 0) {
  write_file(
    "/proc/{pid}/stat",
    "{pid} ({name}) S {parent} {pid} {session} 34816 {session} 0 "
      + "0 ".repeat(12)
      + "{start_time} "
      + "0 ".repeat(10)
      + "2097152 0\n",
  )
}

fn add_process(pid: Int, parent: Int, session: Int, arguments: [Str], folder: Path) {
  write_stat(pid, parent, session, arguments[0])
  write_file("/proc/{pid}/cmdline", concat([arguments.join("\0"), [0]]))
  io.make_folders(folder)
  file_details.make_symlink(folder, "/proc/{pid}/cwd")
}

// Shells 10 and 20 have terminals. 11 is a script in the first, and 30 has no shell.
fn with_machine(scene: fn()) {
  scenarios.run(main, autostart: false, settings: ["HOME=/home/ada"], () => {
    write_file("/home/ada/.config/forty/safe", "bash\n")
    write_file(boot_file, "first\n")
    add_process(10, 1, 10, ["bash"], "/home/ada/thesis")
    add_process(11, 10, 10, ["bash", "build.sh"], "/home/ada/thesis")
    add_process(20, 1, 20, ["bash"], "/home/ada/old notes")
    add_process(30, 1, 30, ["cron"], "/")
    scene()
  })
}

test "each terminal is recorded once, with its folder" with scenarios {
  with_machine(() => {
    result = run_command("11 20 10 20")
    expect result.exit_code == 0
    expect result.stdout.count("was shell") == 2
    expect result.stdout.contains("# was shell 10\n  builtin cd /home/ada/thesis || return\n")
    expect result.stdout.contains("# was shell 20\n  builtin cd '/home/ada/old notes' || return\n")
  })
}

test "a number that leads to no terminal is reported, and the rest are recorded" with scenarios {
  with_machine(() => {
    result = run_command("99 30 20")
    expect result.exit_code == 1
    expect result.stderr.contains("forty: process 99 isn't running\n")
    expect result.stderr.contains("process 30 isn't in a terminal with an interactive shell\n")
    expect result.stdout.contains("# NOT RECORDED: process 99 isn't running.\n")
    expect result.stdout.contains("was shell 20")
  })
}

test "there's no plan without a terminal" with scenarios {
  with_machine(() => {
    result = run_command(each("99", "", "0", "ten", "99999999999999999999"))
    expect result.exit_code == 2 and result.stdout == ""
  })
}

test "a process that ends or is hidden during the scan is passed over" with scenarios {
  with_machine(() => {
    io.make_folders("/proc/40")
    main_host().edit_disk(disk => disk.denied.push("/proc/30/stat"))
    expect run_command("10").exit_code == 0
  })
}

test "a command whose files are closed to her is still in the plan" with scenarios {
  with_machine(() => {
    main_host().edit_disk(disk => disk.denied.push("/proc/11/cmdline"))
    result = run_command("10")
    expect result.exit_code == 0
    expect result.stdout.contains("  # REVIEW: bash couldn't be read.")
    expect result.stdout.contains("  # (UNKNOWN) &\n")
  })
}

test "a secret is hidden whichever process of a recorded terminal has it" with scenarios {
  with_machine(() => {
    add_process(12, 10, 10, ["bash"], "/")    // an inner shell
    add_process(13, 11, 10, ["make"], "/")    // a helper
    add_process(14, 13, 14, ["server"], "/")  // a helper's helper, in a session of its own
    add_process(15, 1, 10, ["orphan"], "/")   // a stray
    add_process(21, 20, 20, ["login", "hunter2"], "/")
    write_file("/proc/{each(10, 11, 12, 13, 14, 15, 20, 21)}/environ", "API_KEY=hunter2\0")
    plan = run_command("10 20").stdout
    expect plan.contains("exec login '<API_KEY>')") and not plan.contains("hunter2")
  })
}

test "only login and shells may come before a terminal's outermost shell" with scenarios {
  with_machine(() => {
    // Each starts the next. Process 30 opened the terminal, and isn't in it.
    var parent = 30, owner: Text? = none
    for pid in 40..40 + each(0..=3) {
      name = each("login", "dash", "vim", "su")
      add_process(pid, parent, 40, [name, "-c", "next"], "/")
      if name == "vim" or name == "su" { owner = name }
      parent = pid
    }

    add_process(50, parent, 40, ["bash"], "/")
    add_process(51, 50, 40, ["make"], "/")
    plan = run_command("50").stdout
    expect plan.count("Its shell was started by") == if owner is none { 0 } else { 1 }
    if owner is some(name) {
      expect plan.contains("REVIEW: Its shell was started by {name},")
    }
  })
}

test "a name can't be both secret and not" with scenarios {
  with_machine(() => {
    options = "--not-secret A --secret B --not-secret MAX_TOKENS --secret MAX_TOKENS"
    expect run_command("{options} {each("", "-o plan.sh")} 10") == CommandResult {
      exit_code: 2,
      stderr: "forty: MAX_TOKENS is named by both --secret and --not-secret\n",
    }

    expect read_file("plan.sh") is none
  })
}

test "a table that can't be understood isn't half recorded" with scenarios {
  with_machine(() => {
    write_file("/proc/11/stat", "11 (bash) S")
    expect run_command("10") == CommandResult {
      exit_code: 2,
      stderr: "forty: /proc/11/stat isn't in the form that Linux uses\n",
    }
  })
}

test "a safe list that she names has to be there" with scenarios {
  with_machine(() => {
    expect run_command("--safe typo 10")
      == CommandResult { exit_code: 2, stderr: "forty: \"typo\": no such file or folder\n" }
  })
}

test "she's told if she has no safe list" with scenarios {
  with_machine(() => {
    result = run_command("XDG_CONFIG_HOME=/elsewhere 10")
    expect result.exit_code == 0 and result.stderr.contains("there's no safe list")
  })
}

test "she's told of just the terminals whose variables couldn't be seen" with scenarios {
  with_machine(() => {
    add_process(40, 1, 40, ["bash"], "/two\nlines")
    for pid in [10, 11, 40] { write_file("/proc/{pid}/environ", "") }
    expect run_command("-o plan.sh 10 40") == CommandResult {
      stderr: "forty: couldn't see the variables of shell 40 in /two\\nlines\n"
        + "forty: terminals: 2, commands: 1, to review: 1\n",
    }
  })
}

test "a saved plan is private, and is never replaced" with scenarios {
  with_machine(() => {
    expect run_command("-o plan.sh 10 20") == CommandResult {
      stderr: "forty: couldn't see the variables of shell 10 in /home/ada/thesis\n"
        + "forty: couldn't see the variables of shell 20 in /home/ada/old notes\n"
        + "forty: terminals: 2, commands: 1, to review: 1\n",
    }

    expect file_details.metadata("plan.sh", true)?.mode == 0o600
    expect run_command("-o plan.sh 20").exit_code == 2
    expect read_file("plan.sh") == run_command("10 20").stdout
  })
}

test "of two runs that save to one name, just one succeeds" with scenarios {
  with_machine(() => {
    codes = tasks.map([10, 20], pid => run_command("-o plan.sh {pid}").exit_code)
    expect codes.sorted() == [0, 2]
    expect read_file("plan.sh") == run_command(if codes[0] == 0 { "10" } else { "20" }).stdout
  })
}

test "a plan is whole or absent, and survives the reboot once it's reported saved" with scenarios {
  with_machine(() => {
    whole = run_command("10 20").stdout
    main_host().edit_disk(disk => { disk.power_loss_after = each(0..12) })
    code = run_command("-o plan.sh 10 20").exit_code
    main_host().edit_disk(disk => disk.restart(each(0..10)))
    saved = read_file("plan.sh")
    expect saved == whole or (saved is none and code != 0)
  })
}

test "a full disk is reported" with scenarios {
  with_machine(() => {
    main_host().edit_disk(disk => { disk.free_bytes = 100 })
    expect run_command("-o plan.sh 10").exit_code == 2 and read_file("plan.sh") is none
  })
}

const note_of_10 = "/home/ada/.local/state/forty/first-10-0"

fn note(arguments: Str) { expect run_command("note {arguments}") == CommandResult {} }
fn listed() -> Text { run_command("notes").stdout }

test "notes are made, replaced, listed in order and cleared" with scenarios {
  with_machine(() => {
    expect run_command("notes") == CommandResult {}
    note("--for 20 -- -v '' 'two\nlines'")
    note("--for 10 one")
    note("--for 11 redo figure 3")
    note("--for 10")
    expect listed()
      == "10\t/home/ada/thesis\tredo figure 3\n" + "20\t/home/ada/old notes\t-v  two\\nlines\n"

    note("--clear --for 10")
    note("--clear --for 10")
    note("--for 20 ''")
    expect run_command("notes") == CommandResult {}
  })
}

test "a note that's refused leaves the old one" with scenarios {
  with_machine(() => {
    note("--for 10 one")
    result = run_command(
      each(
        "note two",
        "note --for 99 two",
        "note --for 30 two",
        "note --for 10 --clear two",
        "note --for 10 --typo two",
        "note --for 10 -o plan.sh two",
        "note --for 10 --secret A --not-secret A two",
        "notes two",
        "notes --secret A",
      )
    )
    expect result.exit_code == 2 and result.stdout == "" and result.stderr.starts_with("forty")
    expect listed() == "10\t/home/ada/thesis\tone\n"
  })
}

test "so does an option in the text, unless -- came before it" with scenarios {
  with_machine(() => {
    note("--for 10 old")
    text = each("check df -h", "find the --secret flag docs", "rerun with --seed 4")
    result = run_command("note --for 10 {text}")
    expect result.exit_code == 2 and result.stdout == "" and result.stderr.contains(" -- ")
    expect listed() == "10\t/home/ada/thesis\told\n"

    note("--for 10 {each("-- {text}", "'{text}'")}")
    expect listed() == "10\t/home/ada/thesis\t{text}\n"
    help = run_command("note -h")
    expect help.exit_code == 0 and help.stdout.starts_with("usage: forty note")
  })
}

test "every word of a text is saved, or else she's told about --" with scenarios {
  options: List<Text> = [
    "-h", "--help", "--clear", "--ahead", "--for 20", "--for=20", "--secret A", "--not-secret=A",
    "-o x", "-x", "---", "-.x", "-é",
  ]

  others: List<Text> = ["-", "-3", "-.5", "-10%", "'- a'", "a-b", "help", "notes"]
  word = each(options + others)
  (before, between) = each(("", ""), ("--", ""), ("", "--"))
  with_machine(() => {
    note("--for 10 old")
    result = run_command("note --for 10 {before} see {between} {word} now")
    if options.has(word) and before == between {
      expect result.exit_code == 2 and result.stdout == "" and result.stderr.contains(" -- ")
      expect listed() == "10\t/home/ada/thesis\told\n"
    } else {
      expect result == CommandResult {}
      expect listed() == "10\t/home/ada/thesis\tsee {word.replace("'", "")} now\n"
    }
  })
}

test "options and their values may come before the text, and before the command" with scenarios {
  with_machine(() => {
    options = each("--secret note --secret=B", "--not-secret note --not-secret B")
    command = each("{options} note --for 10 --ahead", "note --ahead --for 10 {options}")
    expect run_command("{command} new") == CommandResult {}
    expect listed() == "10\t/home/ada/thesis\tnew\n"
    expect run_command("{command} new -h").exit_code == 2
  })
}

test "a full disk leaves the old note too" with scenarios {
  with_machine(() => {
    note("--for 10 one")
    main_host().edit_disk(disk => { disk.free_bytes = 0 })
    expect run_command("note --for 10 two").exit_code == 2
    expect listed() == "10\t/home/ada/thesis\tone\n"
  })
}

test "a note is the old one or the new one, whatever fails" with scenarios {
  with_machine(() => {
    note("--for 10 one")
    check_all_or_nothing("note --for 10 two", reads: ["notes"], second_run_lasts: false)
  })
}

test "two notes at once don't undo each other" with scenarios {
  with_machine(() => {
    note("--for 10 one lab=hunter2")
    other = each("note --for 10 two", "note --for 10 --clear")
    check_concurrent("note --for 10 --secret lab", other, reads: ["notes"])
  })
}

test "a note doesn't reach the next terminal with its number" with scenarios {
  with_machine(() => {
    note("--for 20 redo figure 3")
    match each("reboot", "reuse") {
      "reboot" => write_file(boot_file, "second\n")
      else => write_stat(20, 1, 20, "bash", start_time: 1)
    }

    expect run_command("notes") == CommandResult {}
    result = run_command("20")
    expect result.exit_code == 0 and not result.stdout.contains("figure")
  })
}

test "a note is private, and replaces whatever has taken its place" with scenarios {
  with_machine(() => {
    note("--for 20 fine")
    write_file("/home/ada/diary", "mine")
    match each("file", "folder", "link") {
      "file" => write_file(note_of_10, "")
      "folder" => write_file("{note_of_10}/inside", "")
      else => file_details.make_symlink("/home/ada/diary", note_of_10)
    }

    result = run_command("notes")
    expect result.exit_code == 1 and result.stderr.starts_with("forty: the note of shell 10 ")
    expect result.stdout == "20\t/home/ada/old notes\tfine\n"

    note("--for 10 two")
    expect listed().starts_with("10\t/home/ada/thesis\ttwo\n")
    expect file_details.metadata(note_of_10, false)?.mode == 0o600
    expect file_details.metadata("/home/ada/.local/state/forty", false)?.mode == 0o700
    expect read_file("/home/ada/diary") == "mine"
  })
}

test "a note's text hides the secrets of its terminal" with scenarios {
  with_machine(() => {
    write_file("/proc/{each(10, 11)}/environ", "API_KEY=hunter2\0SITE=example\0")
    note("--for 10 try hunter2 at example")
    expect listed() == "10\t/home/ada/thesis\ttry <API_KEY> at example\n"
    note("--for 10 --secret SITE")
    expect listed() == "10\t/home/ada/thesis\ttry <API_KEY> at <SITE>\n"
  })
}

test "a note heads its own terminal's part, with the recording's secrets hidden" with scenarios {
  with_machine(() => {
    note("--for 20 try hunter2 \"at l'école\"")
    write_file("/proc/11/environ", "SITE=hunter2\0")
    plan = run_command("--secret SITE 10 20").stdout
    expect plan.contains("# was shell 20\n  # Note: try <SITE> at l'école\n  forty_open_note ")
    expect plan.contains("# was shell 10\n  builtin cd") and not plan.contains("hunter2")
  })
}

test "a terminal is recorded without a note that can't be read" with scenarios {
  with_machine(() => {
    note("--for 10 figure")
    closed = each(note_of_10, boot_file)
    main_host().edit_disk(disk => disk.denied.push(closed))
    result = run_command("10")
    expect result.exit_code == 1 and not result.stdout.contains("figure")
    expect result.stderr.starts_with("forty: the note of shell 10 couldn't be read\n")
    expect result.stdout.contains("shell 10\n  # NOT RECORDED: its note couldn't be read.\n")
  })
}

test "recording and listing change nothing where notes are kept" with scenarios {
  with_machine(() => {
    expect run_command(each("10", "notes")).exit_code == 0 and not io.exists("/home/ada/.local")
  })
}

test "a folder that others could read is made private, silently" with scenarios {
  with_machine(() => {
    io.make_folders("/home/ada/.local/state/forty")
    file_details.chmod("/home/ada/.local/state/forty", 0o755)
    note("--for 10 one")
    expect file_details.metadata("/home/ada/.local/state/forty", false)?.mode == 0o700
  })
}
