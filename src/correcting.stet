// Matches the files whose bytes have never been released, by the paths and the withheld bytes that
// the ledger keeps. Those can point to different households, since a form may be renamed to
// another's name, and two may be corrected to the same answers.
part of ledgers

fn Recognition.match_corrections(edit self, doubted: Map<Text, Size>) {
  claim only_matches_added(old @standings, @standings, :corrected)

  @match_by(:corrected, @open_except(@ledger.weigh(@leads, doubted, @forms, @standings).path))

  except = @ledger.weigh(@leads, doubted, @forms, @standings).bytes
  if @open_except(except).any(at => @leads.by_digest.has(@file(at).digest)) {
    for evidence in @ledger.local_evidence(@forms, @standings) { @match_untied(evidence, except) }
    for level in reverse 0..district_depth { @match_untied(:renamed_while_withheld(level), except) }
    @match_untied(:moved_while_withheld, except)
  }

  // A household that's been found by now has no more claim on a file at another's path.
  unsure = @ledger.weigh(@leads, doubted, @forms, @standings)
  @match_by(:corrected, @open_except(unsure.path))
  @match_by(:stayed_as_first_rival, @open_except(unsure.path))
  @match_by(:stayed_as_rival, @open_except(unsure.path))
  @match_untied(:moved_as_rival, unsure.bytes)
}

fn Recognition.open_except(self, paths: Set<Text>) -> List<Size> {
  @open_files().filter(at => not paths.has(@file(at).path))
}

// That a file has stayed in its district, with its name or without. A district's old path is known
// if the households that are matched there so far agree on it.
fn Ledger.local_evidence(self, forms: [Form], standings: [Standing]) -> [Evidence; 2] {
  claim every evidence in result { evidence is not :resaved }

  var sources = Map<Text, Set<Text>>()
  for at, standing in standings {
    :returning(sighting) = standing else continue
    sources.get_or_insert(district_of(forms[at].original.path), Set())
      .add(district_of(@last_path(sighting)))
  }

  origins = Map.of_pairs(sources.filter_map((district, earlier) => {
    [origin] = earlier.keys() else return none
    (district, origin)
  }))

  [:kept_name_while_withheld(origins), :kept_district_while_withheld(origins)]
}

// Matches by withheld bytes. If several households have them, a file has to be the only one with
// its key. And of the last that were found with that key, only one may lack such a file.
fn Recognition.match_untied(edit self, evidence: Evidence, except: Set<Text>) {
  claim only_matches_added(old @standings, @standings, evidence)

  tied = @ledger.tied_paths(evidence, @leads, @forms, @standings, except)
  @match_by(evidence, @open_except(except.union(tied)))
}

fn Ledger.tied_paths(
  self,
  evidence: Evidence,
  leads: Leads,
  forms: [Form],
  standings: [Standing],
  except: Set<Text>,
) -> Set<Text> {
  var tied = Set<Text>()
  sharers = @sharers(evidence, leads)
  if sharers.is_empty() { return tied }

  (matches, moved) = (matches_in(standings), @moved_digests(leads, found_in(standings)))
  unmatched = newcomers_in(standings).filter(at => not except.has(forms[at].original.path))
  for key, alike in unmatched.group_by(at => evidence.key_of(forms[at])) {
    slots = sharers.get(key) else continue
    latest = max(@latest(slots), moved.get(key.digest) else 0)
    lacking = slots.filter(slot => @household(slot).last_found == latest).filter(slot => {
      (at, _) = matches.get(slot) else return true
      forms[at].original.digest != key.digest and leads.bereft.has(slot)
    })

    is_clear = alike.size == 1
      and lacking is [only]
      and not matches.has(only)
      and evidence.keys_of(@household(only)).has(key)
    if not is_clear { tied.extend(alike.map(at => forms[at].original.path)) }
  }

  tied
}

// The households whose withheld bytes another has too, by the key that a file would have.
fn Ledger.sharers(self, evidence: Evidence, leads: Leads) -> Map<Clue, List<Slot>> {
  var sharers = Map<Clue, List<Slot>>()
  for digest, slots in leads.by_digest {
    if slots.size == 1 { continue }
    for slot in slots {
      for key in Set.of(@household(slot).paths().map(path => evidence.key(path, digest))) {
        sharers.get_or_insert(key, []).push(slot)
      }
    }
  }

  sharers
}

// The paths of the files that can't be matched by their path, and of those that can't by their
// bytes. A file that's in both ends up in doubt, unless it's a rival.
data Unsure { path: Set<Text>, bytes: Set<Text> }

// Where a file's path and its bytes point to different households, the one that was found more
// recently wins.
fn Ledger.weigh(
  self,
  leads: Leads,
  doubted: Map<Text, Size>,
  forms: [Form],
  standings: [Standing],
) -> Unsure {
  var unsure = Unsure { path: Set.of(doubted.keys()), bytes: Set.of(doubted.keys()) }

  for path, holders in leads.by_path {
    if is_shared_path(holders) { unsure.path.add(path) }
  }

  if leads.by_digest.is_empty() { return unsure }

  found = found_in(standings)
  moved = @moved_digests(leads, found)
  for at in newcomers_in(standings) {
    file = forms[at].original
    holders = leads.at(file.path)
    if holders.is_empty() or not leads.by_digest.has(file.digest) { continue }

    (moved_from, latest) = (moved.get(file.digest) else -1, @latest(holders))
    if holders.any(slot => @household(slot).has_withheld(file.digest)) {
      unsure.bytes.add(file.path)
      if moved_from > latest { unsure.path.add(file.path) }
    } else if moved_from < latest {
      unsure.bytes.add(file.path)
    } else {
      // The holder doesn't need this file if it's been found, or its own correction is elsewhere.
      is_needed = holders.any(slot => {
        is_elsewhere = @household(slot).withheld_digest is some(own) and leads.by_digest.has(own)
        not found.has(slot) and not is_elsewhere
      })

      unsure.path.add(file.path)
      if is_needed and moved_from == latest { unsure.bytes.add(file.path) }
    }
  }

  unsure
}
