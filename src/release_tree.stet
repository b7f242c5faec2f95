// Writes the release. It's built in a private folder beside its place, and then renamed into it.
import codec
import file_details
import file_trees
import io
import sha256 { Sha256 }
import system { EntryMetadata, UnpackStep }
import ./audit { Approved }
import ./plans { Entry }

// 2000-01-01T00:00:00Z, which zip files and FAT disks can store too.
const uniform_time = 946_684_800

// The release's disk didn't take the uniform time, so the release was removed again.
pub data TimesNotSet {}

// The crews' tree, and the earlier releases in the order that they were scanned.
pub data Sources { census: io.Folder, previous: List<io.Folder> = [] }

// A file to copy, from one of the earlier releases or else from the crews' tree.
data Original { previous: Size?, path: Text, digest: Text }

fn original_of(entry: Entry) -> Original {
  claim result.digest == entry.shown_digest()

  if entry.stand_in is some(file) {
    return Original { previous: file.folder, path: file.path, digest: file.digest }
  }

  Original { previous: none, path: entry.form.original.path, digest: entry.form.original.digest }
}

// A folder has no original.
data Item { path: Text, original: Original? }

spec fn is_file_of(item: Item, entry: Entry) -> Bool {
  entry.fate is :released(folder)
    and item.path == folder.spelling() + entry.form.fresh_name
    and item.original == original_of(entry)
}

spec fn has_each_file_once(items: [Item], entries: [Entry]) -> Bool {
  every file: Item {
    if file.original is not none {
      items.count(item => item == file) == entries.count(entry => is_file_of(file, entry))
    }
  }
}

spec fn leads_to_a_file(path: Str, entries: [Entry]) -> Bool {
  path.is_empty() or any entry in entries {
    entry.fate is :released(folder)
      and (path + "/").is_prefix_of(folder.spelling() + entry.form.fresh_name)
  }
}

// Inode numbers and birth times can't be set, and show the order of writing. So that's the order
// of the released paths, which researchers can see anyway. It also puts each folder before its
// contents.
fn items_of(entries: [Entry]) -> List<Item> {
  // The files are those that the plan releases, each once and at its planned path.
  claim has_each_file_once(result, entries)

  // There's no empty folder, whose name could give a tiny place away.
  claim every item in result {
    if item.original is none { leads_to_a_file(item.path, entries) }
  }

  claim every at in 1..result.size { result[at - 1].path <= result[at].path }

  var items = List<Item>(), folders = Set<Text>()
  folders.add("")
  for done, entry in entries {
    invariant has_each_file_once(items, entries[..done])
    invariant every path in folders { leads_to_a_file(path, entries) }

    path = entry.released_path() else continue
    for at, byte in path.bytes {
      if byte == '/' { folders.add(path[..at]) }
    }

    items.push(Item { path, original: original_of(entry) })
  }

  for path in folders {
    invariant has_each_file_once(items, entries)

    items.push(Item { path, original: none })
  }

  items.sort_by(item => item.path[..])
  items
}

// A file that's being copied. Only its bytes are, and none of its times, modes or attributes.
type Transfer { file: io.File, offset: Size = 0, hash: Sha256, expected_digest: Text }

fn Transfer.new(sources: Sources, original: Original) -> Transfer {
  file = match original.previous {
    some(folder) => sources.previous[folder].open(original.path)
    none => sources.census.open(original.path)
  }

  Transfer { file, hash: Sha256(), expected_digest: original.digest }
}

// Returns none at the end. Fails there if these weren't the bytes that the plan was made for.
fn Transfer.next_chunk(edit self) -> List<u8>? {
  claim @expected_digest == old @expected_digest
  claim if succeeds {
    match result {
      some(chunk) => @hash.is_after_add(old @hash, chunk)
      none => codec.hex((old @hash).digest()) == @expected_digest
    }
  }

  chunk = @file.next_at(edit @offset) else {
    if codec.hex(@hash.digest()) != @expected_digest { fail @file.error(:changed) }
    return none
  }

  @hash.add(chunk)
  chunk
}

type Copier { items: List<Item>, next_item: Size = 0, transfer: Transfer? = none }

spec fn describes(step: UnpackStep, item: Item) -> Bool {
  match step {
    :folder(path, metadata) =>
      item.original is none and path == item.path and metadata.modified == uniform_time
    :file(path, metadata) =>
      item.original is not none and path == item.path and metadata.modified == uniform_time
    else => false
  }
}

// Describes the next piece of the tree, or returns none once it's complete.
fn Copier.step(edit self, sources: Sources, edit output: List<u8>) -> UnpackStep? {
  claim @items == old @items

  // Each item is described once, in order and with the uniform time.
  claim if succeeds {
    match result {
      none => @next_item == old @next_item and @next_item >= @items.size
      some(:bytes) => @next_item == old @next_item
      some(step) => @next_item == old @next_item + 1
        and @items.get(old @next_item) is some(item)
        and describes(step, item)
        and @transfer?.expected_digest == item.original?.digest
    }
  }

  // A file's bytes all go into its checksum, and it ends only if that's the expected one.
  claim if succeeds {
    if result is some(:bytes) {
      old @transfer is some(before)
        and @transfer is some(after)
        and after.expected_digest == before.expected_digest
        and (old output).is_prefix_of(output)
        and after.hash.is_after_add(before.hash, output[(old output).size..])
    } else {
      output == old output
        and if old @transfer is some(last) { codec.hex(last.hash.digest()) == last.expected_digest }
    }
  }

  if edit @transfer is some(transfer) and transfer.next_chunk() is some(chunk) {
    output.extend(chunk)
    return :bytes
  }

  @transfer = none
  item = try @items.get(@next_item)
  @next_item += 1

  // The top folder is there already, and only needs its time.
  metadata = EntryMetadata { modified: uniform_time, is_duplicate: item.path.is_empty() }
  original = item.original else return :folder(item.path, metadata)
  @transfer = Transfer(sources, original)
  :file(item.path, metadata)
}

// Creates the folder `release`. It calls `before_publishing` once every file is copied, while
// nobody else can see them. If that fails, no release appears.
pub fn write<E>(
  approved: Approved,
  sources: Sources,
  release: Path,
  before_publishing: fn() fails E,
) {
  // What's copied is the approved plan.
  claim before Copier.step(copier, _, _) { copier.items == items_of(approved.plan.entries) }

  options = system.TreeOptions {
    max_total_bytes: Size.largest(),
    max_entries: Size.largest(),
    max_buffer_bytes: Size.largest(),
    allow_control_chars: true,
    mode: 0o644,
  }

  preserve = file_trees.Preserve { times: true }
  var copier = Copier { items: items_of(approved.plan.entries) }
  untimed = file_trees.save_tree_preserving(release, options, preserve, none, (_, edit output) => {
    if copier.step(sources, edit output) is some(step) { return step }
    before_publishing()
    :done
  })

  if not untimed.is_empty() {
    io.remove_tree(release)
    fail TimesNotSet {}
  }

  reset_access_times(release, copier.items)
}

// Saving the tree leaves its folders with a current access time, as any listing of them would.
fn reset_access_times(release: Path, items: [Item]) {
  top = io.Folder.open_to_edit(release)
  accessed = system.FileTime.from_seconds(uniform_time)
  for item in items {
    if item.original is none {
      file_details.set_metadata(top, item.path, accessed: accessed)
    }
  }
}
