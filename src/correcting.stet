// Matches the files whose bytes have never been released, by the paths and the withheld bytes that
// the ledger keeps. Those can point to different households, since a form may be renamed to
// another's name, and two may be corrected to the same answers.
part of ledgers

// Which households know the unmatched files' paths, and which their bytes or those of a file that
// was in doubt.
data Leads {
  by_path: Map<Text, List<Slot>> = Map(),
  by_digest: Map<Text, List<Slot>> = Map(),
  // Those of the latter that have no file at one of their paths.
  bereft: Set<Slot> = Set(),
}

fn Leads.at(self, path: Str) -> [Slot] { @by_path.get(path) else [] }

fn Leads.having(self, digest: Str) -> [Slot] { @by_digest.get(digest) else [] }

fn Leads.has(self, file: Questionnaire) -> Bool {
  @by_path.has(file.path) or @by_digest.has(file.digest)
}

fn Leads.knows_any(self, digests: [Text]) -> Bool { digests.any(digest => @by_digest.has(digest)) }

fn Ledger.leads(self, forms: [Form], standings: [Standing]) -> Leads {
  proved require standings.size == forms.size
  claim every at, form in forms {
    every slot: Slot {
      if standings[at] is :newcomer and @has_slot(slot) and @household(slot).knows(form.original) {
        result.has(form.original)
      }
    }
  }

  var paths = Set<Text>(), digests = Set.of(@doubts.flat_map(doubt => doubt.digests))
  for at in newcomers_in(standings) {
    paths.add(forms[at].original.path)
    digests.add(forms[at].original.digest)
  }

  // This step keeps the search for the claim's proof short.
  prove every at, form in forms {
    if standings[at] is :newcomer {
      paths.has(form.original.path) and digests.has(form.original.digest)
    }
  }

  var leads = Leads {}
  if paths.is_empty() { return leads }

  slots = @slots()
  for done, slot in slots {
    invariant every earlier in slots[..done] {
      every file: Questionnaire {
        if paths.has(file.path) and digests.has(file.digest) and @household(earlier).knows(file) {
          leads.has(file)
        }
      }
    }

    add_lead(edit leads.by_path, @household(slot).paths(), paths, slot)
    add_lead(edit leads.by_digest, @household(slot).withheld(), digests, slot)
  }

  leads.bereft = @bereft(leads.by_digest.values().flat_map(owners => owners), forms)
  leads
}

// Those of these households that have no file at one of their paths.
fn Ledger.bereft(self, slots: [Slot], forms: [Form]) -> Set<Slot> {
  var bereft = Set.of(slots)
  if bereft.is_empty() { return bereft }

  filed = Set.of(forms.map(form => form.original.path))
  bereft.retain(slot => @household(slot).has_a_file_fewer(filed))
  bereft
}

// Files the household under each of its keys that's wanted, once.
fn add_lead(edit by_key: Map<Text, List<Slot>>, keys: [Text], wanted: Set<Text>, slot: Slot) {
  claim every key: Text {
    if (old by_key).has(key) or (keys.has(key) and wanted.has(key)) { by_key.has(key) }
  }

  for key in keys {
    if not wanted.has(key) { continue }
    edit slots = by_key.get_or_insert(key, [])
    if slots.last() != slot { slots.push(slot) }
  }
}

fn Ledger.match_corrections(
  self,
  leads: Leads,
  doubted: Map<Text, Size>,
  forms: [Form],
  edit standings: List<Standing>,
) {
  proved require @all_fit(forms, standings), is_one_to_one(standings)
  claim @all_fit(forms, standings) and is_one_to_one(standings)
  claim only_matches_added(old standings, standings, :corrected)

  @match_by(
    :corrected,
    forms,
    edit standings,
    except: @weigh(leads, doubted, forms, standings).path,
  )

  except = @weigh(leads, doubted, forms, standings).bytes
  may_have_moved = newcomers_in(standings).any(at => {
    leads.by_digest.has(forms[at].original.digest) and not except.has(forms[at].original.path)
  })

  if may_have_moved {
    for evidence in @local_evidence(forms, standings) {
      @match_untied(evidence, leads, forms, edit standings, except)
    }

    for level in reverse 0..district_depth {
      @match_untied(:renamed_while_withheld(level), leads, forms, edit standings, except)
    }

    @match_untied(:moved_while_withheld, leads, forms, edit standings, except)
  }

  // A household that's been found by now has no more claim on a file at another's path.
  unsure = @weigh(leads, doubted, forms, standings)
  @match_by(:corrected, forms, edit standings, except: unsure.path)
  @match_by(:stayed_as_first_rival, forms, edit standings, except: unsure.path)
  @match_by(:stayed_as_rival, forms, edit standings, except: unsure.path)
  @match_untied(:moved_as_rival, leads, forms, edit standings, unsure.bytes)
}

// That a file has stayed in its district, with its name or without. A district's old path is known
// if the households that are matched there so far agree on it.
fn Ledger.local_evidence(self, forms: [Form], standings: [Standing]) -> [Evidence; 2] {
  claim every evidence in result { evidence is not :resaved }

  var sources = Map<Text, Set<Text>>()
  for at, standing in standings {
    :returning(sighting) = standing else continue
    sources.get_or_insert(district_of(forms[at].original.path), Set())
      .add(district_of(@last_path(sighting)))
  }

  origins = Map.of_pairs(sources.filter_map((district, earlier) => {
    [origin] = earlier.keys() else return none
    (district, origin)
  }))

  [:kept_name_while_withheld(origins), :kept_district_while_withheld(origins)]
}

// Matches by withheld bytes. If several households have them, a file has to be the only one with
// its key. And of the last that were found with that key, only one may lack such a file.
fn Ledger.match_untied(
  self,
  evidence: Evidence,
  leads: Leads,
  forms: [Form],
  edit standings: List<Standing>,
  except: Set<Text>,
) {
  proved require @all_fit(forms, standings), is_one_to_one(standings)
  claim @all_fit(forms, standings) and is_one_to_one(standings)
  claim only_matches_added(old standings, standings, evidence)

  tied = @tied_paths(evidence, leads, forms, standings, except)
  @match_by(evidence, forms, edit standings, except: except.union(tied))
}

fn Ledger.tied_paths(
  self,
  evidence: Evidence,
  leads: Leads,
  forms: [Form],
  standings: [Standing],
  except: Set<Text>,
) -> Set<Text> {
  var tied = Set<Text>()
  sharers = @sharers(evidence, leads)
  if sharers.is_empty() { return tied }

  (matches, moved) = (matches_in(standings), @moved_digests(leads, found_in(standings)))
  unmatched = newcomers_in(standings).filter(at => not except.has(forms[at].original.path))
  for key, alike in unmatched.group_by(at => evidence.key_of(forms[at])) {
    slots = sharers.get(key) else continue
    latest = max(@latest(slots), moved.get(key.digest) else 0)
    lacking = slots.filter(slot => @household(slot).last_found == latest).filter(slot => {
      (at, _) = matches.get(slot) else return true
      forms[at].original.digest != key.digest and leads.bereft.has(slot)
    })

    is_clear = alike.size == 1
      and lacking is [only]
      and not matches.has(only)
      and evidence.keys_of(@household(only)).has(key)
    if not is_clear { tied.extend(alike.map(at => forms[at].original.path)) }
  }

  tied
}

// The households whose withheld bytes another has too, by the key that a file would have.
fn Ledger.sharers(self, evidence: Evidence, leads: Leads) -> Map<Clue, List<Slot>> {
  var sharers = Map<Clue, List<Slot>>()
  for digest, slots in leads.by_digest {
    if slots.size == 1 { continue }
    for slot in slots {
      for key in Set.of(@household(slot).paths().map(path => evidence.key(path, digest))) {
        sharers.get_or_insert(key, []).push(slot)
      }
    }
  }

  sharers
}

// The last release that found any of these households.
fn Ledger.latest(self, slots: [Slot]) -> Size {
  slots.map(slot => @household(slot).last_found).max() else panic("there's a household")
}

// The paths of the files that can't be matched by their path, and of those that can't by their
// bytes. A file that's in both ends up in doubt, unless it's a rival.
data Unsure { path: Set<Text>, bytes: Set<Text> }

// Where a file's path and its bytes point to different households, the one that was found more
// recently wins.
fn Ledger.weigh(
  self,
  leads: Leads,
  doubted: Map<Text, Size>,
  forms: [Form],
  standings: [Standing],
) -> Unsure {
  var unsure = Unsure { path: Set.of(doubted.keys()), bytes: Set.of(doubted.keys()) }

  for path, holders in leads.by_path {
    if is_shared_path(holders) { unsure.path.add(path) }
  }

  if leads.by_digest.is_empty() { return unsure }

  found = found_in(standings)
  moved = @moved_digests(leads, found)
  for at in newcomers_in(standings) {
    file = forms[at].original
    holders = leads.at(file.path)
    if holders.is_empty() or not leads.by_digest.has(file.digest) { continue }

    (moved_from, latest) = (moved.get(file.digest) else -1, @latest(holders))
    if holders.any(slot => @household(slot).has_withheld(file.digest)) {
      unsure.bytes.add(file.path)
      if moved_from > latest { unsure.path.add(file.path) }
    } else if moved_from < latest {
      unsure.bytes.add(file.path)
    } else {
      // The holder doesn't need this file if it's been found, or its own correction is elsewhere.
      is_needed = holders.any(slot => {
        is_elsewhere = @household(slot).withheld_digest is some(own) and leads.by_digest.has(own)
        not found.has(slot) and not is_elsewhere
      })

      unsure.path.add(file.path)
      if is_needed and moved_from == latest { unsure.bytes.add(file.path) }
    }
  }

  unsure
}

// The withheld bytes of the households that are missing or have a file fewer, which may have been
// renamed. Each has the last release that found such a household.
fn Ledger.moved_digests(self, leads: Leads, found: Set<Slot>) -> Map<Text, Size> {
  var moved = Map<Text, Size>()
  for digest, slots in leads.by_digest {
    for slot in slots {
      if not found.has(slot) or leads.bereft.has(slot) {
        moved[digest] = max(moved.get(digest) else 0, @household(slot).last_found)
      }
    }
  }

  moved
}
