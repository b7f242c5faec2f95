// A file is *in doubt* if it fits several households equally well, and it matters which. A wrong
// guess could give a pool away, or bring back a household that has withdrawn. So it's taken for
// none of them, and the ledger remembers it, so that it can't pass for a newcomer later.
//
// Of the situations under "Files in doubt" in README.md, `doubt_returns` finds the file at a gone
// household's path, `doubt_contested` the corrections that were renamed, and `doubt_unpaired` the
// files that are too few to pair.
part of ledgers

// A file that the last release found in doubt.
pub data Doubt {
  path: Text,
  // Those of all the versions that it has had while in doubt.
  digests: List<Text>,
}

// For each file that has the path or the bytes of one that was in doubt, that doubt's position.
fn Ledger.earlier_doubts(self, forms: [Form]) -> Map<Text, Size> {
  if @doubts.is_empty() { return Map() }

  filed = paths_of(forms)
  var by_path = Map<Text, Size>(), by_digest = Map<Text, Size>(), moved = Map<Text, Size>()
  for at, doubt in @doubts {
    by_path[doubt.path] = at
    put_each(edit by_digest, doubt.digests, at)
    if not filed.has(doubt.path) { put_each(edit moved, doubt.digests, at) }
  }

  Map.of_pairs(forms.filter_map(form => {
    (path, digest) = (form.original.path, form.original.digest)
    if by_path.get(path) is some(at) and @doubts[at].digests.has(digest) { return (path, at) }
    (path, try (moved.get(digest) else by_path.get(path) else by_digest.get(digest)))
  }))
}

// The same, less the files whose doubt is settled by their being put at a household's path.
fn Recognition.lasting_doubts(self, leads: Leads) -> Map<Text, Size> {
  var doubts = @ledger.earlier_doubts(@forms)
  if doubts.is_empty() { return doubts }

  filed = paths_of(@forms)
  doubted_paths = Set.of(@ledger.doubts.map(doubt => doubt.path))
  for form in @forms {
    (path, digest) = (form.original.path, form.original.digest)
    doubt = @ledger.doubts[doubts.get(path) else continue]
    holders = leads.holders_of(path)

    // It's still where a doubt was found, or it has moved to nobody's path.
    if doubted_paths.has(path) or holders.is_empty() { continue }

    // It's settled, unless it may have been renamed over the form of a household that its bytes
    // rule out. It wasn't renamed if the doubt's own path still has a file.
    clues = if leads.owners.has(digest) { [digest] } else { doubt.digests }
    is_ruled_out = leads.knows_any(clues)
      and not holders.any(slot => clues.any(clue => @household(slot).has_withheld(clue)))
    if not is_ruled_out or filed.has(doubt.path) { _ = doubts.swap_remove(path) }
  }

  doubts
}

// A household that was already gone may seem to be back with a correction, just as others in its
// district go missing. Those may have been re-saved under its name, so the file is in doubt.
fn Recognition.doubt_returns(edit self) {
  claim every at, before in old @settled {
    @settled[at] == before
      or (before is some(:returning(sighting))
        and sighting.version is none
        and @settled[at] is some(:in_doubt))
  }

  short = @short_districts()
  if short.is_empty() { return }

  for at in 0..@forms.size {
    some(:returning(sighting)) = @settled[at] else continue
    household = @household(sighting.slot())
    if sighting.version is none
        and household.was_missing_from(@ledger.releases)
        and not household.has_withheld(@file(at).digest)
        and short.has(district_of(@file(at).path)) {
      @doubt_match(at, sighting)
    }
  }
}

// The districts that have lost more households since the last release than they have files to pair.
fn Recognition.short_districts(self) -> Set<Text> {
  var lost = Map<Text, Int>()
  for slot in @missing() {
    household = @household(slot)
    if household.was_last_found_by(@ledger.releases) { lost.increment(household.district()) }
  }

  for at in @open_files() {
    file = @file(at)
    if not @leads.has(file) and edit lost.get(district_of(file.path)) is some(count) { count -= 1 }
  }

  lost.retain((_, count) => count > 0)
  Set.of(lost.keys())
}

// Doubts the open files that some household knows, unless they can only be rivals.
fn Recognition.doubt_contested(edit self) {
  claim every at, before in old @settled {
    @settled[at] == before or (before is none and @settled[at] is some(:in_doubt))
  }

  if @open_files().is_empty() { return }

  (moved, nearby) = (@moved_digests(), @nearby_owners())
  for at, form in @forms {
    if @is_open(at) and @is_contested(form, moved, nearby) { @settle(at, :in_doubt) }
  }
}

fn Recognition.is_contested(self, form: Form, moved: Map<Text, Size>, nearby: [Nearby]) -> Bool {
  file = form.original
  (holders, owners) = (@leads.holders_of(file.path), @leads.owners_of(file.digest))

  // It was in doubt before. Pairing may settle that, but only if no household knows it.
  if @leads.doubts.get(file.path) is some(earlier) {
    digests = @ledger.doubts[earlier].digests + [file.digest]
    return not holders.is_empty() or @leads.knows_any(digests)
  }

  // It's at the path of a household that's been found, so it's that one's rival.
  if holders.any(slot => @found.has(slot)) { return false }

  // Its bytes are new, so it's contested just if it's at a missing household's path.
  if owners.is_empty() { return not holders.is_empty() }

  // It's a rival only if its bytes are trusted, and point to one household, which has been found.
  [owner] = nearest(owners, form, nearby) else return true
  not (@found.has(owner) and @trust_in(file, moved).allows_bytes)
}

// The owners of shared bytes, by the key that a file would have if it had stayed near them.
data Nearby { evidence: Evidence, sharers: Map<Clue, List<Slot>> }

fn Recognition.nearby_owners(self) -> List<Nearby> {
  if @leads.owners.all((_, owners) => owners.size == 1) { return [] }

  @ledger.local_evidence(@forms, @standings())
    .map(evidence => Nearby { evidence, sharers: @sharers(evidence) })
}

// Those of a file's owners that had its name, or else its district, or else all of them.
fn nearest(owners: [Slot], form: Form, nearby: [Nearby]) -> [Slot] {
  for near in nearby {
    if near.sharers.get(near.evidence.key_of(form)) is some(closest) { return closest }
  }

  owners
}

// Doubts the copies of the files in doubt. Any open file that a household knows is doubted too,
// with its copies, so that none is paired.
fn Recognition.doubt_copies(edit self) { @doubt_bytes(@unsettled_digests()) }

fn Recognition.unsettled_digests(self) -> Set<Text> {
  claim every at, form in @forms {
    if @settled[at] is some(:in_doubt) or (@is_open(at) and @leads.has(form.original)) {
      result.has(form.original.digest)
    }
  }

  var digests = Set<Text>()
  for at, form in @forms {
    if @settled[at] is some(:in_doubt) or (@is_open(at) and @leads.has(form.original)) {
      digests.add(form.original.digest)
    }
  }

  digests
}

// Doubts the unpaired files that can't be newcomers, with their copies. They were in doubt before,
// or their district still lacks a household.
fn Recognition.doubt_unpaired(edit self) { @doubt_bytes(@unpaired_digests()) }

fn Recognition.unpaired_digests(self) -> Set<Text> {
  claim every at, form in @forms {
    every slot: Slot {
      if @is_open(at)
          and @ledger.has_slot(slot)
          and not @found.has(slot)
          and district_of(@household(slot).path) == district_of(form.original.path) {
        result.has(form.original.digest)
      }
    }
  }

  lacking = Set.of(@missing().map(slot => @household(slot).district()))
  var digests = Set<Text>()
  for at, form in @forms {
    path = form.original.path
    if @is_open(at) and (@leads.doubts.has(path) or lacking.has(district_of(path))) {
      digests.add(form.original.digest)
    }
  }

  digests
}

// Doubts every open file that has one of these checksums.
fn Recognition.doubt_bytes(edit self, digests: Set<Text>) {
  claim every at, before in old @settled {
    is_doubted = before is none and digests.has(@file(at).digest)
    @settled[at] == if is_doubted { some(Standing.in_doubt) } else { before }
  }

  for at, form in @forms {
    if @is_open(at) and digests.has(form.original.digest) { @settle(at, :in_doubt) }
  }
}

// The doubts that a release of these forms leaves.
fn Ledger.doubts_after(self, forms: [Form], standings: [Standing]) -> List<Doubt> {
  proved require standings.size == forms.size

  doubted = @earlier_doubts(forms)
  var doubts = List<Doubt>()
  for at, form in forms {
    if standings[at] is not :in_doubt { continue }

    var doubt = Doubt { path: form.original.path, digests: [] }
    if doubted.get(doubt.path) is some(earlier) { doubt.digests = @doubts[earlier].digests }
    doubt.digests.push_unique(form.original.digest)
    doubts.push(doubt)
  }

  doubts.sorted_by(doubt => doubt.path[..])
}
