import file_details
import system { FakeDisk }
import unix { FakeProcess }
import ./dhcp
import ./permissions { NotKept }

const user = 1000

fn users_disk() -> FakeDisk {
  var disk = FakeDisk.new()
  disk.user = user
  disk.group = user
  disk
}

fn users_process() -> FakeProcess {
  var process = FakeProcess.new()
  process.own_user = user
  process.own_group = user
  process
}

with Fs, Disk, FileInfo, FileControl = users_disk(), Process = users_process()

fn build(text: Str) {
  replace("out", _ => Map.of_pairs([("dhcpd-hosts.conf", "{dhcp.heading}{text}")]))
}

fn expect_just(text: Str, mode: Int) {
  expect io.read_text("out/dhcpd-hosts.conf") == "{dhcp.heading}{text}"
  expect file_details.metadata("out", follow: false)?.mode == mode
  expect io.list_names(".") == ["out"]
}

test "a folder that its owner may not write is refused, and nothing is left beside it" {
  build("first")
  file_details.chmod("out", 0o550)
  expect build("second") fails NotKept {}
  expect_just("first", 0o550)
  file_details.chmod("out", 0o770)
  build("third")
  expect_just("third", 0o770)
}

test "a build is refused if the new folder doesn't get the old one's permissions" {
  build("first")
  file_details.chmod("out", 0o2750)
  FileControl.chmod_in.answer_next(:done)
  expect build("second") fails NotKept {}
  expect_just("first", 0o2750)
}

test "a disk that ignores modes takes one build after another" {
  Fs.fixed_mode = 0o755
  build("first")
  build("second")
  expect_just("second", 0o755)
}
