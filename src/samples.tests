// Made-up values that several modules' tests start from.
import ./commands { Sighting }
import ./environment { Environment }
import ./processes { Process }
import ./streams { Streams }

pub fn parsed(entries: [Str]) -> Environment {
  parsed_bytes(entries.map(entry => copy entry.bytes))
}

// For values that may not be text.
pub fn parsed_bytes(entries: [List<u8>]) -> Environment {
  environment.parse(entries) else panic("an entry has no =")
}

// Nothing about it is in doubt, so it's enabled if its first argument is on the safe list.
pub fn plain_sighting(process: Process, arguments: [Str]) -> Sighting {
  Sighting {
    process,
    arguments: arguments.map(argument => copy argument.bytes),
    folder: "/thesis".bytes,
    environment: parsed([]),
    streams: Streams { input: :terminal, output: :terminal, error: :terminal },
    program: :known([arguments[0].bytes]),
  }
}
