// What the ledger knows of the files whose bytes have never been released. A path's *holders* are
// the households whose form or rival was last found there. A checksum's *owners* are those for
// which a file with those bytes has been withheld.
part of ledgers

data Leads {
  // The holders of the open files' paths.
  holders: Map<Text, List<Slot>> = Map(),
  // The owners of their bytes, and of the bytes that were in doubt.
  owners: Map<Text, List<Slot>> = Map(),
  // Those of the owners that have a file fewer than they had.
  short_of_a_file: Set<Slot> = Set(),
  // For the path of each file that's still in doubt from the last release, its place in the
  // ledger's doubts.
  doubts: Map<Text, Size> = Map(),
}

fn Leads.holders_of(self, path: Str) -> [Slot] { @holders.get(path) else [] }

fn Leads.owners_of(self, digest: Str) -> [Slot] { @owners.get(digest) else [] }

fn Leads.has(self, file: Questionnaire) -> Bool {
  @holders.has(file.path) or @owners.has(file.digest)
}

fn Leads.knows_any(self, digests: [Text]) -> Bool { digests.any(digest => @owners.has(digest)) }

fn Recognition.find_leads(self) -> Leads {
  claim every at, form in @forms {
    every slot: Slot {
      if @is_open(at) and @ledger.has_slot(slot) and @household(slot).knows(form.original) {
        result.has(form.original)
      }
    }
  }

  var paths = Set<Text>(), digests = Set.of(@ledger.doubts.flat_map(doubt => doubt.digests))
  for at in @open_files() {
    paths.add(@file(at).path)
    digests.add(@file(at).digest)
  }

  // This step keeps the search for the claim's proof short.
  prove every at, form in @forms {
    if @is_open(at) {
      paths.has(form.original.path) and digests.has(form.original.digest)
    }
  }

  var leads = Leads {}
  if paths.is_empty() { return leads }

  slots = @ledger.slots()
  for done, slot in slots {
    invariant every earlier in slots[..done] {
      every file: Questionnaire {
        if paths.has(file.path) and digests.has(file.digest) and @household(earlier).knows(file) {
          leads.has(file)
        }
      }
    }

    add_lead(edit leads.holders, @household(slot).paths(), paths, slot)
    add_lead(edit leads.owners, @household(slot).withheld(), digests, slot)
  }

  leads.short_of_a_file = @short_of_a_file(leads.owners.values().flat_map(owners => owners))
  leads.doubts = @lasting_doubts(leads)
  leads
}

// Those of these households that have a file fewer than they had.
fn Recognition.short_of_a_file(self, households: [Slot]) -> Set<Slot> {
  if households.is_empty() { return Set() }

  filed = paths_of(@forms)
  var short = Set.of(households)
  short.retain(slot => @household(slot).has_a_file_fewer(filed))
  short
}

fn paths_of(forms: [Form]) -> Set<Text> { Set.of(forms.map(form => form.original.path)) }

// Files the household under each of its keys that's wanted, once.
fn add_lead(edit by_key: Map<Text, List<Slot>>, keys: [Text], wanted: Set<Text>, slot: Slot) {
  claim every key: Text {
    if (old by_key).has(key) or (keys.has(key) and wanted.has(key)) { by_key.has(key) }
  }

  for key in keys {
    if not wanted.has(key) { continue }
    edit slots = by_key.get_or_insert(key, [])
    if slots.last() != slot { slots.push(slot) }
  }
}

// The last release that found any of these households.
fn Recognition.latest(self, households: [Slot]) -> Size {
  households.map(slot => @household(slot).last_found).max() else panic("there's a household")
}

// The withheld bytes that may have moved, since an owner is missing or has a file fewer. Each has
// the last release that found such an owner.
fn Recognition.moved_digests(self) -> Map<Text, Size> {
  var moved = Map<Text, Size>()
  for digest, owners in @leads.owners {
    for slot in owners {
      if not @found.has(slot) or @leads.short_of_a_file.has(slot) {
        moved[digest] = max(moved.get(digest) else 0, @household(slot).last_found)
      }
    }
  }

  moved
}
