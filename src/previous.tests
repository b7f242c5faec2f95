import file_details
import system { FakeDisk }

with Fs, Disk, FileInfo, FileControl = FakeDisk.new()

const abc = "ba7816bf8f01cfea414140de5dae2223b00361a396177a9cb410ff61f20015ad"

test "a file is known by its bytes, whatever its name" {
  path = each("N/A/a/1.txt", ".hidden", "1.bak", "a/b/c/d/e/Thumbs.db")
  Fs.files["two/{path}"] = "abc".bytes
  io.make_folders("one")
  found = scan([io.Folder.open_to_read("one"), io.Folder.open_to_read("two")])
  expect found.find(abc)
    == Frozen.of(EarlierFile { folder: 1, path, name: "two/{path}", digest: abc })
  expect found.count_except(Set.of([abc])) == 0
}

test "no link is followed, and a file that's reached twice counts once" {
  Fs.files["outside/1"] = "abc".bytes
  Fs.files["one/N/notes"] = []
  file_details.make_symlink("../outside", "one/folder")
  file_details.make_symlink("../outside/1", "one/file")
  (top, below) = (io.Folder.open_to_read("one"), io.Folder.open_to_read("one/N"))
  found = scan([top, below, io.Folder.open_to_read("one")])
  expect found.find(abc) is none
  expect found.count_except(Set()) == 3
}

test "an unreadable file or folder stops the scan" {
  Fs.files["one/N/1"] = "abc".bytes
  file_details.set_metadata(io.Folder.open_to_edit("one"), each("N", "N/1"), mode: 0)
  expect scan([io.Folder.open_to_read("one")]) fails io.Error { reason: :denied, .. }
}
