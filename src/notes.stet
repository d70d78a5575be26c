// What she has noted about a terminal.
import bytes { Bytes }
import crc
import ./environment { Environment }
import ./quoting
import ./secrets { Secrets }

pub data Note {
  words: List<List<u8>> = [],  // kept apart, since a secret is found in them as in arguments
}

pub Note is Bytes { is_saved = true }

pub fn Note.text(self) -> List<u8> { @words.join(" ") }

// A checksum comes first, so that a changed byte is noticed as well as a missing one.
pub fn encode(note: Note) -> List<u8> {
  body = bytes.encode(note)
  concat([crc.crc32(0, body).be_bytes(), body])
}

// Returns none if it's damaged.
pub fn decode(saved: [u8]) -> Note? {
  checksum = try saved.be32(0)
  if checksum != crc.crc32(0, saved[4..]) { return none }
  bytes.try_decode<Note>(saved[4..])
}

// Returns the variables that it shows, to be searched for secrets.
pub fn Note.environments(self, declared: [List<u8>]) -> List<Environment> {
  // It makes no difference to the text whether she put quotes around it.
  arguments = @words + @text().words().map(word => copy word)
  arguments
    .filter(each => not is_masked(each))
    .filter_map(each => secrets.assignment(each, declared))
}

// Masking leaves KEY=<KEY>, where the label mustn't be taken for a new secret.
fn is_masked(argument: [u8]) -> Bool {
  (name, some(value)) = argument.cut('=') else return false
  label = value.cut(' ').0.strip_prefix("<")?.strip_suffix(">") else return false
  label == name or label.all(byte => byte is 'A'..='Z' | '0'..='9' | '_')
}

pub spec fn Note.is_discreet(self, hidden: Secrets) -> Bool {
  Note { words } = self
  secrets.are_clean(words, hidden)
}

pub fn Note.without_secrets(self, hidden: Secrets) -> Note {
  claim result.is_discreet(hidden)

  Note { words: hidden.mask_arguments(@words) }
}

// Returns its text as the plan has it.
pub fn Note.shown(self, hidden: Secrets) -> List<u8> {
  claim secrets.is_clean(result, hidden)
  claim every byte in result { byte >= ' ' and byte != 0x7f }

  // An escape could spell a secret itself.
  shown = quoting.printable(hidden.mask_arguments(@words).join(" "))
  if hidden.found_in(shown).is_empty() { shown } else { copy secrets.withheld }
}
