// The earlier releases that `--previous` names. Their files are known by their bytes alone.
import io
import ./census

pub data EarlierFile {
  // Its folder's position among those that were named.
  folder: Size,
  // Relative to that folder.
  path: Text,
  // The path with its folder's before it, for the report.
  name: Text,
  digest: Text,
}

// The first file that was found with certain bytes, and how many have them.
pub data Alike { first: Frozen<EarlierFile>, files: Size }

pub data Previous {
  folders: Size = 0,
  by_digest: Map<Text, Alike> = Map(),
  // Links and special files, which no release has.
  unread: Size = 0,
}

pub fn Previous.add(edit self, file: EarlierFile) {
  @by_digest.get_or_insert(file.digest, Alike { first: Frozen.of(file), files: 0 }).files += 1
}

pub fn Previous.find(self, digest: Str) -> Frozen<EarlierFile>? { @by_digest.get(digest)?.first }

pub fn Previous.count_except(self, digests: Set<Text>) -> Size {
  var count = @unread
  for digest, alike in @by_digest {
    if not digests.has(digest) { count += alike.files }
  }

  count
}

// Follows no link, and fails if anything can't be read. The folders may overlap.
pub fn scan(folders: [io.Folder]) -> Previous uses files.read {
  var previous = Previous { folders: folders.size }, counted = Set<(Int, Int)>()
  for at, folder in folders {
    for entry in folder.walk(enter: _ => true) {
      identity = (entry.stat.device, entry.stat.inode)
      if entry.stat.kind is :folder or counted.has(identity) { continue }

      counted.add(identity)
      if entry.stat.kind is :file {
        (name, digest) = (folder.name_of(entry.name), census.read_contents(folder, entry).digest)
        previous.add(EarlierFile { folder: at, path: entry.name, name, digest })
      } else {
        previous.unread += 1
      }
    }
  }

  previous
}
