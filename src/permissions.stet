// Gives a build's new folder the permissions of the one that it will replace. That's done before
// the swap, so the folder never has any others, even if the build is killed.
import file_details
import io
import system { Disk, FsError, OpenFile }
import unix { FileControl, FileInfo, Process }

// The new folder can't be given the old one's permissions.
pub data NotKept {}

data Permissions { mode: Int, user: Int, group: Int, lists: Map<Text, List<u8>> }

// What a folder passes on to new files, as `setfacl -d` sets it.
const default_list = "system.posix_acl_default"

fn permissions_of(folder: OpenFile) -> Permissions {
  var lists = Map<Text, List<u8>>()
  for bytes in file_details.attributes(folder) {
    name = bytes.utf8_lossy()
    if not name.starts_with("system.") { continue }  // Access lists of every kind are named so.
    lists[name] = match FileInfo.get_attribute(folder, name) {
      :ok(list) => list
      :failed(reason) => fail reason
    }
  }

  found = file_details.metadata_of(folder)
  Permissions { mode: found.mode, user: found.user, group: found.group, lists }
}

fn open_folder(parent: OpenFile, name: [u8]) -> OpenFile? {
  match Disk.open(parent.entry(name), :manage, :default) {
    :ok(folder) => folder
    :failed(:missing) => none
    :failed(reason) => fail reason
  }
}

// Finds the tree that `file_trees.save_tree_with` is filling, as its writer has no handle to give.
// It's the only folder in .partial-tree-of-NAME, unless NAME is too long for that.
fn open_new_folder(parent: OpenFile, name: [u8]) -> OpenFile {
  work_name = concat([".partial-tree-of-", name])
  if work_name.size > 255 { fail NotKept {} }
  var work = open_folder(parent, work_name) else fail NotKept {}

  // If a killed build's folder is no longer private, it's kept, and later builds work inside it.
  while open_folder(work, work_name) is some(inner) { work = inner }
  entries = match FileInfo.read_folder(work) {
    :ok(listed) => listed
    :failed(reason) => fail reason
  }

  [tree] = entries.filter(entry => entry.name != ".partial-tree-lock".bytes)[..]
    else fail NotKept {}
  open_folder(work, tree.name) else fail NotKept {}
}

fn copy_to_new_folder(path: Path) {
  name = path.name() else fail NotKept {}
  parent = match FileInfo.open_parent(path, :manage) {
    :ok(opened) => opened
    :failed(reason) => fail reason
  }

  last = open_folder(parent, name.bytes) else return
  next = open_new_folder(parent, name.bytes)
  wanted = permissions_of(last)

  // Only root can move or empty a folder that denies its owner any access.
  if wanted.mode & 0o700 != 0o700 and Process.user() != 0 { fail NotKept {} }
  if permissions_of(next).lists.get(default_list) != wanted.lists.get(default_list) {
    // An empty list removes one that the new folder got from its parent.
    list = wanted.lists.get(default_list) else []
    if FileControl.set_attribute(next, default_list, list) is :failed(reason) { fail reason }
  }

  if not file_details.copy_permissions(last, next) { fail NotKept {} }
  file_details.set_metadata(next, mode: wanted.mode)

  // The system may drop a group, a set-group-ID bit or another kind of list without a word.
  if permissions_of(next) != wanted { fail NotKept {} }
}

// Call it while the folder at `path` is being replaced, once the new one has all its files. They
// would otherwise follow its default list, and not the umask.
pub fn keep(path: Path) {
  copy_to_new_folder(path) catch FsError(reason) { fail io.error(path, reason) }
}
