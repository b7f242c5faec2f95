// Matches files with missing households, by one kind of evidence at a time.
part of ledgers

// What may have happened to a file since the last release. `renamed` changes one name in its path.
// `origins` has the old paths of the districts that have been renamed, by their new ones.
type Evidence =
  | untouched
  | renamed(level: Size)
  | moved
  | corrected
  | kept_name_while_withheld(origins: Map<Text, Text>)
  | kept_district_while_withheld(origins: Map<Text, Text>)
  | renamed_while_withheld(level: Size)
  | moved_while_withheld
  | stayed_as_first_rival
  | stayed_as_rival
  | moved_as_rival
  | resaved

data Clue { path: Text = "", digest: Text = "" }

// What would have stayed the same.
fn Evidence.key(self, path: Str, digest: Str) -> Clue {
  match self {
    :untouched | :kept_name_while_withheld(_) => Clue { path, digest }
    :renamed(level) | :renamed_while_withheld(level) => Clue {
      path: without_name(path, level),
      digest,
    }
    :kept_district_while_withheld(_) => Clue { path: district_of(path), digest }
    :moved | :moved_while_withheld | :moved_as_rival => Clue { digest }
    :corrected | :stayed_as_first_rival | :stayed_as_rival => Clue { path }
    :resaved => Clue { path: district_of(path) }
  }
}

// The keys that this household's form may have.
fn Evidence.keys_of(self, household: Household) -> List<Clue> {
  claim every key: Clue { result.has(key) == @links(household, key) }

  match self {
    :untouched | :renamed(_) | :moved =>
      household.digests.map(digest => @key(household.path, digest))
    :corrected | :resaved => [@key(household.path, "")]
    :kept_name_while_withheld(_)
        | :kept_district_while_withheld(_)
        | :renamed_while_withheld(_)
        | :moved_while_withheld => {
      digest = household.withheld_digest else return []
      [@key(household.path, digest)]
    }
    :stayed_as_first_rival => {
      path = household.rival_paths.first() else return []
      [@key(path, "")]
    }
    :stayed_as_rival => household.rival_paths.map(path => @key(path, ""))
    :moved_as_rival => household.rival_digests.map(digest => @key(household.path, digest))
  }
}

fn Evidence.key_of(self, form: Form) -> Clue {
  (path, digest) = (form.original.path, form.original.digest)
  if self is :kept_name_while_withheld(origins) | :kept_district_while_withheld(origins)
      and path.cut_last('/') is (district, some(name))
      and origins.get(district) is some(origin) {
    return @key("{origin}/{name}", digest)
  }

  @key(path, digest)
}

// Whether a form with this key may be the household's.
spec fn Evidence.links(self, household: Household, key: Clue) -> Bool {
  match self {
    :untouched => household.path == key.path and household.digests.has(key.digest)
    :renamed(level) =>
      without_name(household.path, level) == key.path and household.digests.has(key.digest)
    :moved => key.path == "" and household.digests.has(key.digest)
    :corrected => household.path == key.path and key.digest == ""
    :kept_name_while_withheld(_) =>
      household.path == key.path and household.withheld_digest == key.digest
    :kept_district_while_withheld(_) =>
      district_of(household.path) == key.path and household.withheld_digest == key.digest
    :renamed_while_withheld(level) =>
      without_name(household.path, level) == key.path and household.withheld_digest == key.digest
    :moved_while_withheld => key.path == "" and household.withheld_digest == key.digest
    :stayed_as_first_rival => household.rival_paths.first() == key.path and key.digest == ""
    :stayed_as_rival => household.rival_paths.has(key.path) and key.digest == ""
    :moved_as_rival => key.path == "" and household.rival_digests.has(key.digest)
    :resaved => district_of(household.path) == key.path and key.digest == ""
  }
}

fn without_name(path: Str, level: Size) -> Text {
  var rest = ""
  for at, name in path.split('/').list() {
    if at != level { rest += "/{name}" }
  }

  rest
}

// A path that isn't UTF-8 is escaped in its text, which would sort in another order.
fn byte_order(path: Str) -> List<u8> { system.raw_name_bytes(path) }

spec fn only_matches_added(before: [Standing?], after: [Standing?], evidence: Evidence) -> Bool {
  after.size == before.size and every at, standing in after {
    standing == before[at]
      or (before[at] is none
        and standing is some(:returning(sighting))
        and sighting.is_paired == (evidence is :resaved)
        and if evidence is :untouched | :renamed(_) | :moved { sighting.version is not none })
  }
}

// Matches those of these files that are still open with any of the missing households. Of several
// that fit, the one that was found most recently wins.
fn Recognition.match_by(edit self, evidence: Evidence, files: [Size]) {
  claim only_matches_added(old @settled, @settled, evidence)

  // No match is left to make.
  claim every at, form in @forms {
    every slot: Slot {
      if files.has(at)
          and @is_open(at)
          and @ledger.has_slot(slot)
          and evidence.links(@household(slot), evidence.key_of(form)) {
        @found.has(slot)
      }
    }
  }

  open = files.filter(at => @is_open(at))
  if open.is_empty() { return }

  var missing = @missing()
  missing.sort_by_int(slot => @household(slot).last_found)
  @match_up(evidence, open, missing)
}

// Matches these files with these households, as far as the evidence links them. The files go in
// byte order of path, and each takes the last household that fits.
fn Recognition.match_up(edit self, evidence: Evidence, files: [Size], households: [Slot]) {
  proved require every slot in households { @ledger.has_slot(slot) }
  claim only_matches_added(old @settled, @settled, evidence)

  // No match is left to make.
  claim every at, form in @forms {
    every slot in households {
      if files.has(at)
          and @is_open(at)
          and evidence.links(@household(slot), evidence.key_of(form)) {
        @found.has(slot)
      }
    }
  }

  var candidates = @ledger.index(households, evidence)
  if candidates.is_empty() { return }

  turns = in_turn(files, evidence, @forms, candidates)
  for done, at in turns {
    invariant only_matches_added(old @settled, @settled, evidence)
    invariant @ledger.holds_only_linked(candidates, evidence)
    invariant every slot in households {
      every key: Clue {
        if not @found.has(slot) and evidence.links(@household(slot), key) {
          is_candidate(candidates, key, slot)
        }
      }
    }

    invariant every earlier in turns[..done] {
      every slot in households {
        if earlier < @forms.size
            and @is_open(earlier)
            and evidence.links(@household(slot), evidence.key_of(@forms[earlier])) {
          @found.has(slot)
        }
      }
    }

    if not @is_open(at) { continue }

    edit matching = candidates.get(evidence.key_of(@forms[at])) else continue
    slot = pop_unfound(edit matching, @found) else continue
    @take_for(at, Sighting {
      cohort: slot.cohort,
      position: slot.position,
      version: @household(slot).digests.find(@file(at).digest),
      is_paired: evidence is :resaved,
    })
  }
}

// The positions of the forms that have a candidate, in byte order of path. Their random order
// mustn't choose between a renamed form and its copy.
fn in_turn(
  files: [Size],
  evidence: Evidence,
  forms: [Form],
  candidates: Map<Clue, List<Slot>>,
) -> List<Size> {
  claim every at in result { files.has(at) }
  claim every at, form in forms {
    if files.has(at) and candidates.has(evidence.key_of(form)) { result.has(at) }
  }

  // Only one form has each path.
  if evidence is :untouched | :corrected { return files }

  files
    .filter(at => candidates.has(evidence.key_of(forms[at])))
    .sorted_by(at => byte_order(forms[at].original.path))
}

spec fn is_candidate(index: Map<Clue, List<Slot>>, key: Clue, slot: Slot) -> Bool {
  index.get(key) is some(slots) and slots.has(slot)
}

spec fn Ledger.holds_only_linked(self, index: Map<Clue, List<Slot>>, evidence: Evidence) -> Bool {
  every key: Clue {
    every slot: Slot {
      if is_candidate(index, key, slot) {
        @has_slot(slot) and evidence.links(@household(slot), key)
      }
    }
  }
}

spec fn Ledger.holds_all_linked(
  self,
  index: Map<Clue, List<Slot>>,
  evidence: Evidence,
  slots: [Slot],
) -> Bool {
  every slot in slots {
    every key: Clue {
      if @has_slot(slot) and evidence.links(@household(slot), key) {
        is_candidate(index, key, slot)
      }
    }
  }
}

fn Ledger.index(self, slots: [Slot], evidence: Evidence) -> Map<Clue, List<Slot>> {
  proved require every slot in slots { @has_slot(slot) }
  claim @holds_only_linked(result, evidence)
  claim @holds_all_linked(result, evidence, slots)

  var index = Map<Clue, List<Slot>>()
  for at, slot in slots {
    invariant @holds_all_linked(index, evidence, slots[..at])

    keys = evidence.keys_of(@household(slot))
    for done, key in keys {
      invariant @holds_all_linked(index, evidence, slots[..at])
      invariant every earlier in keys[..done] { is_candidate(index, earlier, slot) }

      index.get_or_insert(key, []).push(slot)
    }
  }

  index
}

// A household is a candidate for each of its versions, and another may have been found first.
fn pop_unfound(edit candidates: List<Slot>, found: Map<Slot, Size>) -> Slot? {
  claim if result is some(slot) { (old candidates).has(slot) and not found.has(slot) }
  claim if result is none { candidates.is_empty() }
  claim every slot in candidates { (old candidates).has(slot) }
  claim every slot in old candidates { candidates.has(slot) or found.has(slot) or result == slot }

  while candidates.pop() is some(slot) {
    if not found.has(slot) { return slot }
  }

  none
}
