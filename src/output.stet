// Replaces the output folder in one step, so that a name server never loads half of a build.
import file_trees
import io
import system
import ./files { Files, Foreign }

// Reads the last build's files. Fails if the folder holds anything else.
fn read_last_build(folder: Path) -> Files {
  claim if succeeds {
    every path, text in result { files.is_ours(path, text) }
  }

  var found = Files()
  if not io.exists(folder) { return found }
  for entry in io.walk(folder, _ => true) {
    if entry.stat.kind is :folder { continue }
    if entry.stat.kind is not :file { fail Foreign { path: entry.name } }
    path = folder.inside(entry.name) else panic("a listed name is inside its folder")
    text = io.read(path).into_text() else fail Foreign { path: entry.name }
    if not files.is_ours(entry.name, text) { fail Foreign { path: entry.name } }
    found[entry.name] = text
  }

  found
}

// Replaces the folder with the files that `make` returns when it's given the last build's.
pub fn replace<E>(folder: Path, make: fn(Files) -> Files fails E) {
  options = system.TreeOptions {
    max_total_bytes: Size.largest(),
    max_entries: Size.largest(),
    mode: 0o666,  // The name server usually runs as another user.
    replace_target: true,
  }

  // Other builds are kept out while this closure runs, so the last build has to be read inside it.
  file_trees.save_tree_with(folder, options, tree => {
    for path, text in make(read_last_build(folder)) { tree.add_file(path, add => add(text)) }
  })
}
