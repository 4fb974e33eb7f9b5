// Replaces the output folder in one step, so that a name server never loads half of a build.
import file_trees
import io
import system
import ./files { Files, Foreign }
import ./permissions

// All that replacing the folder would delete, apart from folders, by its path in there.
type Listing = Map<Text, io.Stat>

fn list(folder: Path) -> Listing {
  var found = Listing()
  if not io.exists(folder) { return found }
  for entry in io.walk(folder, _ => true) {
    if entry.stat.kind is not :folder { found[entry.name] = entry.stat }
  }

  found
}

// Reads the last build's files. Fails if the folder holds anything else.
fn read_last_build(folder: Path, listing: Listing) -> Files {
  claim if succeeds {
    every path, text in result { files.is_ours(path, text) }
  }

  var found = Files()
  for name, stat in listing {
    if stat.kind is not :file { fail Foreign { path: name } }
    path = folder.inside(name) else panic("a listed name is inside its folder")
    text = io.read(path).into_text() else fail Foreign { path: name }
    if not files.is_ours(name, text) { fail Foreign { path: name } }
    found[name] = text
  }

  found
}

// Replaces the folder with the files that `make` returns when it's given the last build's.
pub fn replace<E>(folder: Path, make: fn(Files) -> Files fails E) {
  options = system.TreeOptions {
    max_total_bytes: Size.largest(),
    max_entries: Size.largest(),
    mode: 0o666,  // The name server usually runs as another user.
    replace_target: true,
  }

  // Other builds are kept out while this closure runs, so the last build has to be read inside it.
  file_trees.save_tree_with(folder, options, tree => {
    listing = list(folder)
    for path, text in make(read_last_build(folder, listing)) {
      tree.add_file(path, add => add(text))
    }

    permissions.keep(folder)

    // People and other programs aren't kept out, and the swap would delete what they've saved.
    if list(folder) != listing { fail io.error(folder, :changed) }
  })
}
