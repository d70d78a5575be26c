import codec
import ./environment { Variable }

test "a note reads back as it was saved" (note: Note) { expect decode(encode(note)) == note }

test "a note that's cut short or has a changed byte is damaged" {
  var saved = encode(Note { words: ["redo".bytes, "figure 3".bytes] })
  at = each(0..saved.size)
  expect decode(saved[..at]) is none
  saved[at] ^= each(1, 0x80, 0xff)
  expect decode(saved) is none
}

test "a note in the first layout keeps both kinds of name" {
  hex = "b42c881183694bf3803df6861d0e0154267b558e63ece0eda1026294cade0a050107614a4d41585f544f4b454e"
    + "5361c124c182df3094914a4d41585f544f4b454e534139826294cade0a0561445349544561436f6e65"
  shell = Identity { pid: 10, start_time: 5 }
  expect decode(codec.from_hex(hex) else panic("it's hex")) == Note {
    words: ["one".bytes],
    overrides: Overrides { secret: ["SITE".bytes], exempt: ["MAX_TOKENS".bytes] },
    variables: Variables {
      changes: [:set(Variable { name: "MAX_TOKENS".bytes, value: "9".bytes })],
      shell,
      stack_address: 7,
      older: [shell],
      awaits_job: true,
    },
  }
}

test "a note is saved in the second layout, byte for byte" {
  shell = Identity { pid: 10, start_time: 5 }
  note = Note {
    words: ["one".bytes],
    overrides: Overrides { secret: ["SITE".bytes], exempt: ["MAX_TOKENS".bytes] },
    variables: Variables {
      changes: [:set(Variable { name: "MAX_TOKENS".bytes, value: "9".bytes })],
      shell,
      stack_address: 7,
      outer_stack_address: 8,
      older: [shell],
      awaits_job: true,
    },
    carried_names: ["SEED".bytes],
  }

  hex = "610d68c5860000694b8953f380558e3df602861d0e0154b36d267b63ece0eda1026294cade0a0501080761c1"
    + "24c182df3094914a4d41585f544f4b454e534139826294cade0a05614453454544614453495445614a4d4158"
    + "5f544f4b454e5361436f6e65"
  expect codec.hex(encode(note)) == hex
}
