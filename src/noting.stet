// Makes, removes and lists the notes of the terminals that are open now.
import unix { Process }
import ./jobs { Terminal }
import ./note_files { Stored }
import ./notes { Note }
import ./plan { SkipReason }
import ./proc
import ./recording

pub data Request {
  target: Int?,           // a process in the terminal, unless that's the one where this was typed
  words: List<List<u8>>,  // with none, the text stays
  secret_names: List<List<u8>>,
  exempt_names: List<List<u8>>,
}

pub data NoTerminal { target: Int?, reason: SkipReason }

pub NoTerminal is Shown {
  fn text(self) -> LogLine {
    match @target {
      some(pid) => "process {pid} {@reason.message}"
      none => "this {@reason.message}"
    }
  }
}

pub fn make(request: Request) {
  // What's saved has none of the secrets that were found, and is that terminal's alone.
  claim before note_files.save(terminal, note) {
    last find_terminal returned found
      and terminal == found
      and last recording.secrets_beside returned hidden
      and note.is_discreet(hidden)
  }

  terminal = find_terminal(jobs.Tree(proc.list_processes()), request.target)
  _lock = note_files.lock()
  earlier = note_files.read(terminal).note()
  draft = Note {
    words: if request.words.is_empty() { earlier?.words else [] } else { request.words },
  }

  hidden = recording.secrets_beside(terminal, draft, request.secret_names, request.exempt_names)
  note = draft.without_secrets(hidden)

  // This may run at every prompt, and a save waits for the disk.
  if earlier != note { note_files.save(terminal, note) }
}

pub fn clear(target: Int?) {
  terminal = find_terminal(jobs.Tree(proc.list_processes()), target)
  _lock = note_files.lock()
  note_files.remove(terminal)
}

fn find_terminal(tree: jobs.Tree, target: Int?) -> Terminal {
  process = tree.find(target else Process.pid())
    else fail NoTerminal { target, reason: :not_running }
  tree.terminal(process.session) else fail NoTerminal { target, reason: :no_shell }
}

pub data Entry { shell: Int, folder: List<u8>?, stored: Stored }

// Returns every open terminal, in order of number.
pub fn list() -> List<Entry> {
  claim never uses files except [files.read]

  all = proc.list_processes()
  tree = jobs.Tree(all)
  var entries = List<Entry>()
  for session in Set.of(all.filter(each => each.is_shell).map(shell => shell.session)) {
    terminal = tree.terminal(session) else continue
    folder = proc.folder(terminal.current_shell().pid)
    entries.push(Entry { shell: terminal.shell.pid, folder, stored: note_files.read(terminal) })
  }

  entries.sorted_by(entry => entry.shell)
}
