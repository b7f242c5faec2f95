// What the ledger knows of the files whose bytes have never been released. A path's *holders* are
// the households whose form or rival was last found there. A checksum's *owners* are those for
// which a file with those bytes has been withheld.
part of ledgers

// Which households know the unmatched files' paths, and which their bytes or those of a file that
// was in doubt.
data Leads {
  by_path: Map<Text, List<Slot>> = Map(),
  by_digest: Map<Text, List<Slot>> = Map(),
  // Those of the latter that have no file at one of their paths.
  bereft: Set<Slot> = Set(),
}

fn Leads.at(self, path: Str) -> [Slot] { @by_path.get(path) else [] }

fn Leads.having(self, digest: Str) -> [Slot] { @by_digest.get(digest) else [] }

fn Leads.has(self, file: Questionnaire) -> Bool {
  @by_path.has(file.path) or @by_digest.has(file.digest)
}

fn Leads.knows_any(self, digests: [Text]) -> Bool { digests.any(digest => @by_digest.has(digest)) }

fn Ledger.leads(self, forms: [Form], standings: [Standing]) -> Leads {
  proved require standings.size == forms.size
  claim every at, form in forms {
    every slot: Slot {
      if standings[at] is :newcomer and @has_slot(slot) and @household(slot).knows(form.original) {
        result.has(form.original)
      }
    }
  }

  var paths = Set<Text>(), digests = Set.of(@doubts.flat_map(doubt => doubt.digests))
  for at in newcomers_in(standings) {
    paths.add(forms[at].original.path)
    digests.add(forms[at].original.digest)
  }

  // This step keeps the search for the claim's proof short.
  prove every at, form in forms {
    if standings[at] is :newcomer {
      paths.has(form.original.path) and digests.has(form.original.digest)
    }
  }

  var leads = Leads {}
  if paths.is_empty() { return leads }

  slots = @slots()
  for done, slot in slots {
    invariant every earlier in slots[..done] {
      every file: Questionnaire {
        if paths.has(file.path) and digests.has(file.digest) and @household(earlier).knows(file) {
          leads.has(file)
        }
      }
    }

    add_lead(edit leads.by_path, @household(slot).paths(), paths, slot)
    add_lead(edit leads.by_digest, @household(slot).withheld(), digests, slot)
  }

  leads.bereft = @bereft(leads.by_digest.values().flat_map(owners => owners), forms)
  leads
}

// Those of these households that have no file at one of their paths.
fn Ledger.bereft(self, slots: [Slot], forms: [Form]) -> Set<Slot> {
  var bereft = Set.of(slots)
  if bereft.is_empty() { return bereft }

  filed = Set.of(forms.map(form => form.original.path))
  bereft.retain(slot => @household(slot).has_a_file_fewer(filed))
  bereft
}

// Files the household under each of its keys that's wanted, once.
fn add_lead(edit by_key: Map<Text, List<Slot>>, keys: [Text], wanted: Set<Text>, slot: Slot) {
  claim every key: Text {
    if (old by_key).has(key) or (keys.has(key) and wanted.has(key)) { by_key.has(key) }
  }

  for key in keys {
    if not wanted.has(key) { continue }
    edit slots = by_key.get_or_insert(key, [])
    if slots.last() != slot { slots.push(slot) }
  }
}

// The last release that found any of these households.
fn Ledger.latest(self, slots: [Slot]) -> Size {
  slots.map(slot => @household(slot).last_found).max() else panic("there's a household")
}

// The withheld bytes of the households that are missing or have a file fewer, which may have been
// renamed. Each has the last release that found such a household.
fn Ledger.moved_digests(self, leads: Leads, found: Set<Slot>) -> Map<Text, Size> {
  var moved = Map<Text, Size>()
  for digest, slots in leads.by_digest {
    for slot in slots {
      if not found.has(slot) or leads.bereft.has(slot) {
        moved[digest] = max(moved.get(digest) else 0, @household(slot).last_found)
      }
    }
  }

  moved
}
