// A household's *rivals* are the left-over files that may be its form, in a new version, although
// another file was taken for it. That happens when a form is corrected and a backup or a copy stays
// in the tree. Counted as other households, they could be subtracted from their own cohort.
part of ledgers

// A household that was found knows the file, or was found in a correction with the same bytes.
spec fn Ledger.is_claimed(
  self,
  original: Questionnaire,
  forms: [Form],
  standings: [Standing],
) -> Bool {
  any at, standing in standings {
    standing is :returning(sighting)
      and @has_slot(sighting.slot())
      and (@household(sighting.slot()).knows(original)
        or (sighting.version is none and forms.get(at)?.original.digest == original.digest))
  }
}

// For each rival, the position of the form that was taken for its household. A file with released
// bytes is withheld as a copy, but is listed too, so that it's still known if they change. A file
// in doubt is nobody's rival.
pub fn Ledger.rivals(self, forms: [Form], standings: [Standing]) -> List<Size?> {
  proved require @all_fit(forms, standings)
  claim result.size == forms.size
  claim every rival_of in result {
    if rival_of is some(taken) { standings.get(taken) is some(:returning(_)) }
  }

  claim every at, form in forms {
    if standings[at] is not :returning(_) | :in_doubt
        and @is_claimed(form.original, forms, standings) {
      result[at] is not none
    }
  }

  // Left-over files with the same bytes are all rivals, or none is.
  claim every at, form in forms {
    every other_at, other in forms {
      if form.original.digest == other.original.digest and result[other_at] is not none {
        standings[at] is :returning(_) | :in_doubt or result[at] is not none
      }
    }
  }

  var by_path = Map<Text, Size>(), by_digest = Map<Text, Size>()
  for at, standing in standings {
    invariant leads_to_found(by_path, standings) and leads_to_found(by_digest, standings)
    invariant every original: Questionnaire {
      if @is_claimed(original, forms, standings[..at]) {
        by_path.has(original.path) or by_digest.has(original.digest)
      }
    }

    :returning(sighting) = standing else continue
    household = @household(sighting.slot())
    by_path[household.path] = at
    put_each(edit by_path, household.rival_paths, at)
    put_each(edit by_digest, household.rival_digests, at)
    if household.withheld_digest is some(digest) { by_digest[digest] = at }
    if sighting.version is none { by_digest[forms[at].original.digest] = at }

    // Once the form has left its path, any file with its bytes may be the form, and the one that
    // was taken just a copy.
    if household.path != forms[at].original.path or household.is_assumed_renamed() {
      put_each(edit by_digest, household.digests, at)
    }
  }

  // A copy of a rival is one too.
  spec claimed = by_digest
  for at, form in forms {
    invariant leads_to_found(by_digest, standings)
    invariant every digest: Text {
      if claimed.has(digest) { by_digest.has(digest) }
    }

    invariant every earlier in 0..at {
      if standings[earlier] is not :returning(_) | :in_doubt
          and by_path.has(forms[earlier].original.path) {
        by_digest.has(forms[earlier].original.digest)
      }
    }

    if standings[at] is not :returning(_) | :in_doubt
        and by_path.get(form.original.path) is some(taken) {
      by_digest[form.original.digest] = taken
    }
  }

  closest = @closest_owners(forms, standings)
  List.filled_by(forms.size, at => {
    if standings[at] is :returning(_) | :in_doubt { return none }
    if by_path.get(forms[at].original.path) is some(taken) { return taken }
    taken = try by_digest.get(forms[at].original.digest)
    closest.get(forms[at].original.path) else taken
  })
}

// Several households may have been corrected to the same answers. For each left-over file's path,
// this has the position of the form whose household had those bytes under that name, or else in
// that district.
fn Ledger.closest_owners(self, forms: [Form], standings: [Standing]) -> Map<Text, Size> {
  proved require @all_fit(forms, standings)
  claim leads_to_found(result, standings)

  var closest = Map<Text, Size>()
  if standings.all(standing => standing is :returning(_)) { return closest }

  by_place = @withheld_by_place(standings)
  if by_place.is_empty() { return closest }

  [by_name, by_district] = @local_evidence(forms, standings)
  for at, form in forms {
    if standings[at] is :returning(_) { continue }
    taken =
      by_place.get(by_name.key_of(form)) else by_place.get(by_district.key_of(form)) else continue
    closest[form.original.path] = taken
  }

  closest
}

// The positions of the forms that were taken, by the withheld bytes that their households share
// with another, along with each of their paths and districts.
fn Ledger.withheld_by_place(self, standings: [Standing]) -> Map<Clue, Size> {
  claim every key: Clue {
    if result.get(key) is some(at) { standings.get(at) is some(:returning(_)) }
  }

  var owners = Map<Text, Int>(), by_place = Map<Clue, Size>()
  for slot in @slots() {
    for digest in @household(slot).withheld() { owners.increment(digest) }
  }

  for at, standing in standings {
    :returning(sighting) = standing else continue
    household = @household(sighting.slot())
    for digest in household.withheld().filter(own => owners[own] > 1) {
      for path in household.paths() {
        by_place[Clue { path, digest }] = at
        by_place[Clue { path: district_of(path), digest }] = at
      }
    }
  }

  by_place
}

spec fn leads_to_found(positions: Map<Text, Size>, standings: [Standing]) -> Bool {
  every key: Text {
    if positions.get(key) is some(at) { standings.get(at) is some(:returning(_)) }
  }
}

fn put_each(edit positions: Map<Text, Size>, keys: [Text], at: Size) {
  claim every key: Text {
    positions.get(key) == if keys.has(key) { some(at) } else { (old positions).get(key) }
  }

  for key in keys { positions[key] = at }
}

// Settles the open files that are rivals of the households found so far.
fn Recognition.settle_rivals(edit self) {
  claim every at, before in old @settled {
    @settled[at] == before or (before is none and @settled[at] is some(:rival))
  }

  claim every at, form in @forms {
    if @is_open(at) {
      not @ledger.is_claimed(form.original, @forms, (old self).standings())
    }
  }

  claim every at, form in @forms {
    every other_at, other in @forms {
      if form.original.digest == other.original.digest and @is_open(at) {
        @settled[other_at] == (old @settled)[other_at]
      }
    }
  }

  if @open_files().is_empty() { return }

  for at, rival_of in @ledger.rivals(@forms, @standings()) {
    if @is_open(at) and rival_of is not none { @settle(at, :rival) }
  }
}

// The files that are rivals of each form, by that form's position.
fn rivals_by_form(forms: [Form], rivals: [Size?]) -> Map<Size, List<Questionnaire>> {
  proved require rivals.size == forms.size
  claim every at, rival_of in rivals {
    if rival_of is some(taken) { (result.get(taken) else []).has(forms[at].original) }
  }

  var by_form = Map<Size, List<Questionnaire>>()
  for at, rival_of in rivals {
    invariant every earlier in 0..at {
      if rivals[earlier] is some(taken) {
        (by_form.get(taken) else []).has(forms[earlier].original)
      }
    }

    if rival_of is some(taken) { by_form.get_or_insert(taken, []).push(forms[at].original) }
  }

  by_form
}

spec fn Household.has_rival(self, original: Questionnaire) -> Bool {
  @rival_paths.has(original.path) and @rival_digests.has(original.digest)
}

// The household is about to be updated with the form that was `taken` for it, which replaces its
// path and its withheld bytes.
fn Household.remember_rivals(edit self, taken: Questionnaire, rivals: [Questionnaire]) {
  claim every rival in rivals { @has_rival(rival) }
  claim @digests == old @digests and @is_paired == old @is_paired

  // A rival at the form's own path comes before any copy, and stays there in later releases.
  found = Set.of(rivals.map(rival => rival.path))
  var paths = Set.of(@paths().filter(path => found.has(path)))
  paths.extend(rivals.sorted_by(rival => rival.path[..]).map(rival => rival.path))
  prove every rival in rivals { paths.has(rival.path) }
  @rival_paths = paths.keys()

  var digests = Set.of(@rival_digests)
  if @withheld_digest is some(replaced) and replaced != taken.digest { digests.add(replaced) }
  digests.extend(rivals.map(rival => rival.digest))
  @rival_digests = digests.keys().sorted()

  // This step keeps the search for the claim's proof short.
  prove every rival in rivals { @rival_paths.has(rival.path) }
}
