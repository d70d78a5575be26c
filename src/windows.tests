import ./commands { Context, Sighting }
import ./environment
import ./jobs { Job }
import ./processes { Process }
import ./safe_list
import ./samples { parsed, plain_sighting }

// Each member is its arguments with commas between, or "" if they're unknown. Only a lone `tail` is
// enabled.
fn job(members: [Str], is_foreground: Bool = false) -> Command {
  process = Process { pid: 11, name: [], parent: 10, group: 11, session: 10 }
  sightings = members.map(member => {
    seen = plain_sighting(process, member.split(',').list())
    if member.is_empty() { Sighting { ..seen, arguments: [] } } else { seen }
  })

  context = Context {
    shell: Process { ..process, pid: 10, foreground_group: if is_foreground { 11 } else { 10 } },
    baseline: parsed([]),
    own_environment: parsed([]),
    safe_list: safe_list.parse("tail"),
    secrets: secrets.find([]),
  }

  commands.review(
    Job { group: 11, members: members.map(_ => process), helpers: [] },
    sightings,
    context,
  )
}

fn named(
  note: Str = "",
  all: [Command] = [],
  folder: [u8] = "/home/ada/sim",
  secret: Str = "",
) -> Text {
  key = environment.only(environment.Variable { name: "KEY".bytes, value: secret.bytes })
  found = name(note, all, copy folder, secrets.find([key])) else panic("it has a folder")
  found.into_text() else panic("a name is valid text")
}

test "a note comes first, then the foreground command, the first job and the folder" {
  all = [job(["tail,a"]), job(["tail,b"]), job(["tail,c"], is_foreground: true)]
  expect named("redo figure 3", all) == "redo figure 3"
  expect named("", all) == "tail c"
  expect named("", all[..2]) == "tail a"
  expect named() == "sim" and named(folder: "/") == "/"
}

test "with none of those there's no name" {
  all = List.filled(each(0, 1), job([""]))
  expect name("", all, none, secrets.find([])) is none
}

test "only a program loses its folder, and nothing is quoted" {
  expect named(all: [job(["/bin/cat,a/my log,,it's", "./grep,x/"])])
    == "? cat a/my log  it's | grep x/"
}

test "a command that's even partly unknown is passed over" {
  unknown = job(each(["", "grep"], ["grep", ""], ["", ""]), is_foreground: each(true, false))
  expect named(all: [unknown, job(["tail,a"])]) == "? tail a"
  expect named(all: [unknown]) == "? sim"
}

test "a name is escaped, then cut, and then marked" {
  letter = each("a", "é", "🙂")
  expect named(letter.repeat(30), [job(["vim"])]) == "? {letter.repeat(30)}"
  expect named(letter.repeat(31), [job(["vim"])]) == "? {letter.repeat(27)}..."
  expect named(folder: "/\t{letter.repeat(29)}") == "\\t{letter.repeat(25)}..."
  expect named(folder: concat(["/a", [0xff, 0x1b]])) == `a\xff\x1b`
}

test "any folder gives a short name with no control character" (folder: List<u8>) {
  found = named(folder: concat(["/", folder]))
  expect found.char_count() <= 30 and not found.char_list().any(char => char.is_unsafe_to_print())
}

test "a name is withheld if making it would spell a secret" {
  expect named(all: [job(["cat,log", "grep"])], secret: "log | grep") == "? <...>"
  expect named(all: [job(["tail,{"a".repeat(each(1, 18))}\tlong-one"])], secret: `a\tlong-one`)
    == "<...>"
  expect named("a".repeat(31), secret: "aaa...") == "<...>"
  expect named("sweep", [job(["vim"])], secret: "? sweep") == "? <...>"
}

test "a folder is written as it is, as in the rest of the plan" {
  expect named(folder: "/postgres", secret: "postgres") == "postgres"
}
