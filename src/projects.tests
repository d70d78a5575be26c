import system { FakeDisk }

with Fs, Disk, FileInfo, FileControl = FakeDisk.new()

fn root(folder: Str) -> Text { find_root(folder, "/home/ada".bytes).utf8_lossy() }

fn terminal(pid: Int, project_root: List<u8>?) -> Terminal {
  Terminal {
    pid,
    folder: project_root,
    project_root,
    changes: none,
    commands: [],
    later_changes: [],
    strays: [],
  }
}

test "a project is the nearest repository, or else has a build file" {
  for marker in [
    ".git/HEAD", "thesis/.git/HEAD", "thesis/ch1/Makefile", "thesis/lib/.git", "sim/setup.py",
  ] {
    Fs.files["/home/ada/{marker}"] = []
  }

  expect root("/home/ada/thesis/ch1/figures") == "/home/ada/thesis"
  expect root("/home/ada/thesis/lib/src") == "/home/ada/thesis/lib"
  expect root("/home/ada/sim/runs") == "/home/ada/sim"
  expect root("/home/ada/Downloads/papers") == "/home/ada/Downloads/papers"
  expect root("/home/ada") == "/home/ada"
  expect root("/") == "/"
}

test "each project gets its own harmless name" {
  roots = ["/a/src", "/b/src", "/src-2", "/", "/-é.#(x)"]
  terminals = roots.map(each => terminal(1, each.bytes)) + [terminal(1, none)]
  expect group(terminals).map(project => project.name)
    == ["src", "src-2", "src-2-2", "root", "_____x_", "unknown"]
}

test "terminals are together just if their roots are the same, and none is lost" (
  roots: List<Bool?>,
) {
  terminals =
    List.filled_by(roots.size, at => terminal(at, roots[at].map(is_a => copy "/{is_a}/x".bytes)))
  projects = group(terminals)
  expect projects.sum(project => project.terminals.size) == roots.size
  for project in projects {
    expect project.terminals == terminals.filter(each => each.project_root == project.root)
  }
}
