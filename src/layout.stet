// Checks that a plan's groups and files stay apart once they're paths on a disk.
import ./plans { Destination, Entry }

// No two groups share a folder, and no group's folder is inside another's.
pub spec fn has_separate_folders(entries: [Entry]) -> Bool {
  every one in entries {
    every other in entries {
      if one.fate is :released(outer) and other.fate is :released(inner) and outer != inner {
        not outer.spelling().is_prefix_of(inner.spelling())
      }
    }
  }
}

// Each released file is directly in its group's folder, and has a path of its own.
pub spec fn has_separate_files(entries: [Entry]) -> Bool {
  every at, entry in entries {
    if entry.fate is :released(folder) {
      not entry.form.fresh_name.has('/') and every earlier in entries[..at] {
        if earlier.fate is :released(other) {
          other.spelling() + earlier.form.fresh_name != folder.spelling() + entry.form.fresh_name
        }
      }
    }
  }
}

pub fn are_folders_separate(entries: [Entry]) -> Bool {
  claim if result { has_separate_folders(entries) }

  var folders = Map<Text, Destination>()
  for at, entry in entries {
    invariant every earlier in entries[..at] {
      if earlier.fate is :released(folder) {
        any prefix, owner in folders { prefix == folder.spelling() and owner == folder }
      }
    }

    :released(folder) = entry.fate else continue
    if folders.get_or_insert(folder.prefix(), folder) != folder { return false }
  }

  folders.all((prefix, _) => not is_inside_any(prefix, folders))
}

fn is_inside_any(prefix: Str, folders: Map<Text, Destination>) -> Bool {
  claim every outer: Text {
    if folders.has(outer)
        and outer.ends_with("/")
        and outer != prefix
        and prefix.starts_with(outer) {
      result
    }
  }

  for end in 1..prefix.size {
    if prefix[end - 1] == '/' and folders.has(prefix[..end]) { return true }
  }

  false
}

pub fn are_files_separate(entries: [Entry]) -> Bool {
  claim if result { has_separate_files(entries) }

  var paths = Set<Text>()
  for at, entry in entries {
    invariant every earlier in entries[..at] {
      if earlier.fate is :released(folder) {
        any path in paths { path == folder.spelling() + earlier.form.fresh_name }
      }
    }

    path = entry.released_path() else continue
    if entry.form.fresh_name.has('/') or paths.has(path) { return false }
    paths.add(path)
  }

  true
}
