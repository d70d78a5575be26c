// Names a terminal's tmux window after what it's for.
import ./commands { Command, Stage }
import ./quoting
import ./secrets { Secrets }

const max_characters = 30
const ellipsis = "..."

// `note` is its note's text as the plan has it, and empty if there's none. Returns none if there's
// nothing to name it after.
pub fn name(note: [u8], all: [Command], folder: List<u8>?, hidden: Secrets) -> List<u8>? {
  claim (result is none) == (has_no_purpose(note, all) and folder is none)
  claim is_discreet(result, note, all, hidden)

  // The harm: a window looks complete, though one of its commands didn't come back.
  claim if result is some(found) and any command in all { not command.doubts.is_empty() } {
    found.starts_with("? ")
  }

  mark = if all.any(command => not command.doubts.is_empty()) { "? " } else { "" }
  text = purpose(note, all)
    else return concat([mark, shortened(quoting.printable(folder_name(try folder)))])
  marked = concat([mark, shortened(text)])

  // Its pieces hold no secret, but joining, escaping or cutting them could spell one.
  is_safe = hidden.found_in(text).is_empty() and hidden.found_in(marked).is_empty()
  if is_safe { marked } else { concat([mark, secrets.withheld]) }
}

spec fn has_no_purpose(note: [u8], all: [Command]) -> Bool {
  note.is_empty() and every command in all {
    any stage in command.stages { stage.arguments.is_empty() }
  }
}

// No secret's value is in a name, unless that's a folder's or says only that it was withheld.
pub spec fn is_discreet(chosen: List<u8>?, note: [u8], all: [Command], hidden: Secrets) -> Bool {
  opaque
  if chosen is some(found) and not has_no_purpose(note, all) {
    secrets.is_clean(found, hidden) or found == "? <...>".bytes
  }
}

fn purpose(note: [u8], all: [Command]) -> List<u8>? {
  claim (result is none) == has_no_purpose(note, all)

  if not note.is_empty() { return copy note }
  command = try main_command(all)
  quoting.printable(command.stages.map(stage => stage_text(stage)).join(" | "))
}

fn main_command(all: [Command]) -> read Command? {
  all.first_where(command => command.is_foreground and is_known(command))
    else all.first_where(command => is_known(command))
}

fn is_known(command: Command) -> Bool {
  command.stages.all(stage => not stage.arguments.is_empty())
}

fn stage_text(stage: Stage) -> List<u8> {
  ([last_part(stage.arguments[0])] + stage.arguments[1..]).join(" ")
}

fn folder_name(folder: [u8]) -> List<u8> {
  if folder == "/".bytes { copy folder } else { last_part(folder) }
}

fn last_part(path: [u8]) -> List<u8> { copy (path.cut_last('/').1 else path) }

fn shortened(printable: [u8]) -> List<u8> {
  text = printable.utf8() else panic("invalid bytes have been escaped")
  if text.char_count() <= max_characters { return copy printable }
  concat([text.first_chars(max_characters - ellipsis.size), ellipsis])
}
