// The bytes of a saved note. The layouts have types of their own, so that a Note can be reshaped
// without changing them.
import bytes { Bytes }
import crc
import ./changes { Change }
import ./notes { Note, Variables }
import ./overrides { Overrides }
import ./processes { Identity }

// A checksum comes first, so that a changed byte is noticed as well as a missing one.
pub fn encode(note: Note) -> List<u8> {
  Note { words, overrides, variables, carried_names } = note
  Overrides { secret: secret_names, exempt: exempt_names } = overrides
  body = bytes.encode(NoteV2 { words, secret_names, exempt_names, variables, carried_names })
  concat([crc.crc32(0, body).be_bytes(), body])
}

// Returns none if it's damaged.
pub fn decode(saved: [u8]) -> Note? {
  checksum = try saved.be32(0)
  if checksum != crc.crc32(0, saved[4..]) { return none }
  NoteV2 { words, secret_names, exempt_names, variables, carried_names } =
    try bytes.try_decode<NoteV2>(saved[4..])
  overrides = Overrides { secret: secret_names, exempt: exempt_names }
  Note { words, overrides, variables, carried_names }
}

data NoteV2 {
  words: List<List<u8>> = [],
  secret_names: List<List<u8>> = [],
  exempt_names: List<List<u8>> = [],
  variables: Variables? = none,
  carried_names: List<List<u8>> = [],
}

NoteV2 is Bytes {
  is_saved = true
  version = 2

  fn upgrade(take old: NoteV1) -> NoteV2 {
    NoteV2 {
      words: old.words,
      secret_names: old.secret_names,
      exempt_names: old.variables?.exempt_names else [],
      variables: old.variables.map(noted => Variables {
        changes: noted.changes,
        shell: noted.shell,
        stack_address: noted.stack_address,
        older: noted.older,
        awaits_job: noted.awaits_job,
      }),
    }
  }
}

// The first layout kept the --not-secret names with the variables.
data NoteV1 {
  words: List<List<u8>> = [],
  secret_names: List<List<u8>> = [],
  variables: VariablesV1? = none,
}

data VariablesV1 {
  changes: List<Change>,
  exempt_names: List<List<u8>>,
  shell: Identity,
  stack_address: Int,
  older: List<Identity>,
  awaits_job: Bool = false,
}

NoteV1 is Bytes
