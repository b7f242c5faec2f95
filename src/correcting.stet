// Matches the files whose bytes have never been released, by the paths and the withheld bytes that
// the ledger keeps.
part of ledgers

fn Recognition.match_corrections(edit self) {
  claim only_matches_added(old @settled, @settled, :corrected)

  if @leads.holders.is_empty() and @leads.owners.is_empty() { return }

  @match_by(:corrected, @weigh().by_path)
  @match_moved_corrections(@weigh().by_bytes)

  // A household that's been found by now has no more claim on a file at another's path.
  matchable = @weigh()
  @match_by(:corrected, matchable.by_path)

  // A household whose old version has been removed is found in one of its rivals.
  @match_by(:stayed_as_first_rival, matchable.by_path)
  @match_by(:stayed_as_rival, matchable.by_path)
  @match_untied(:moved_as_rival, matchable.by_bytes)
}

// Matches the waiting corrections that have been renamed. The smallest moves come first, since
// households may have been corrected to the same answers.
fn Recognition.match_moved_corrections(edit self, files: [Size]) {
  claim only_matches_added(old @settled, @settled, :moved_while_withheld)

  if files.is_empty() { return }

  for evidence in @ledger.local_evidence(@forms, @standings()) { @match_untied(evidence, files) }
  for level in reverse 0..district_depth { @match_untied(:renamed_while_withheld(level), files) }
  @match_untied(:moved_while_withheld, files)
}

// That a file has stayed in its district, with its name or without. A district's old path is known
// if the households that are matched there so far agree on it.
fn Ledger.local_evidence(self, forms: [Form], standings: [Standing]) -> [Evidence; 2] {
  claim every evidence in result { evidence is not :resaved }

  var sources = Map<Text, Set<Text>>()
  for at, standing in standings {
    :returning(sighting) = standing else continue
    sources.get_or_insert(district_of(forms[at].original.path), Set())
      .add(district_of(@last_path(sighting)))
  }

  origins = Map.of_pairs(sources.filter_map((district, earlier) => {
    [origin] = earlier.keys() else return none
    (district, origin)
  }))

  [:kept_name_while_withheld(origins), :kept_district_while_withheld(origins)]
}

// Matches by withheld bytes, except where equal corrections can't be told apart.
fn Recognition.match_untied(edit self, evidence: Evidence, files: [Size]) {
  claim only_matches_added(old @settled, @settled, evidence)

  @match_by(evidence, @untied(evidence, files))
}

// Those of these files that this evidence can't take for the wrong one of their bytes' owners.
fn Recognition.untied(self, evidence: Evidence, files: [Size]) -> List<Size> {
  sharers = @sharers(evidence)
  if sharers.is_empty() { return files }

  var untied = List<Size>()
  moved = @moved_digests()
  open = files.filter(at => @is_open(at))
  for key, alike in open.group_by(at => evidence.key_of(@forms[at])) {
    is_clear = match sharers.get(key) {
      // No owner of shared bytes fits these files.
      none => true
      // Some do, so there has to be just one file, and just one owner that it can be from.
      some(owners) => alike.size == 1
        and @sole_owner(owners, key.digest, moved) is some(slot)
        and evidence.keys_of(@household(slot)).has(key)
    }

    if is_clear { untied.extend(alike) }
  }

  untied
}

// The missing owner that a file with these bytes has to be from, if there is one. Only the owners
// that were found last count, and none of these does if a later one's file may have moved here.
fn Recognition.sole_owner(self, owners: [Slot], digest: Str, moved: Map<Text, Size>) -> Slot? {
  latest = max(@latest(owners), moved.get(digest) else 0)
  [only] = owners.filter(slot => {
    @household(slot).was_last_found_by(latest) and @may_lack(slot, digest)
  }) else return none

  if @found.has(only) { none } else { only }
}

// It's missing, or it was found in other bytes and has a file fewer.
fn Recognition.may_lack(self, slot: Slot, digest: Str) -> Bool {
  at = @found.get(slot) else return true
  @file(at).digest != digest and @leads.short_of_a_file.has(slot)
}

// The owners whose bytes another has too, by the key that a file with those bytes would have.
fn Recognition.sharers(self, evidence: Evidence) -> Map<Clue, List<Slot>> {
  var sharers = Map<Clue, List<Slot>>()
  for digest, owners in @leads.owners {
    if owners.size == 1 { continue }
    for slot in owners {
      for key in Set.of(@household(slot).paths().map(path => evidence.key(path, digest))) {
        sharers.get_or_insert(key, []).push(slot)
      }
    }
  }

  sharers
}
