// The earlier releases that `--previous` names. Their files are known by their bytes alone.

pub data EarlierFile {
  // Its folder's position among those that were named.
  folder: Size,
  // Relative to that folder.
  path: Text,
  digest: Text,
}

// The first file that was found with certain bytes, and how many have them.
pub data Alike { first: EarlierFile, files: Size }

pub data Previous { folders: Size = 0, by_digest: Map<Text, Alike> = Map() }

pub fn Previous.add(edit self, file: EarlierFile) {
  @by_digest.get_or_insert(file.digest, Alike { first: file, files: 0 }).files += 1
}

pub fn Previous.find(self, digest: Str) -> EarlierFile? { @by_digest.get(digest)?.first }
