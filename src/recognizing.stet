// Works out which of the ledger's households each form is from. The rules have the numbers that
// they have in README.md, under "Recognizing households".
part of ledgers

// Where the ledger has a form's household.
pub data Sighting {
  cohort: Size,
  position: Size,
  // Which released version the form is. It's none if the form has changed to something new.
  version: Size?,
  // Whether it's only a guess, since they share nothing but a district.
  is_paired: Bool = false,
}

fn Sighting.slot(self) -> Slot { Slot { cohort: @cohort, position: @position } }

pub fn Ledger.last_path(self, sighting: Sighting) -> Str { @household(sighting.slot()).path }

pub type Standing =
  // Nothing links it to a released household.
  | newcomer
  | returning(Sighting)
  // It's left over, and has the bytes of a released form. Researchers would know those, so it can't
  // hide among newcomers.
  | released_copy
  // It's a copy too, but its household was found in another version.
  | copy_of_other_version
  // It's left over, and may be a new version from a household that another form was taken for.
  | rival
  // It may be from a missing household, but nothing settles which.
  | in_doubt

spec fn is_found(standings: [Standing], slot: Slot) -> Bool {
  any standing in standings { standing is :returning(sighting) and sighting.slot() == slot }
}

spec fn is_one_to_one(standings: [Standing]) -> Bool {
  every at, one in standings {
    every other_at, other in standings {
      if at != other_at and one is :returning(first) and other is :returning(second) {
        first.slot() != second.slot()
      }
    }
  }
}

// The household knows the form or shares its district, and its version is the right one.
spec fn Ledger.fits(self, original: Questionnaire, sighting: Sighting) -> Bool {
  if not @has_slot(sighting.slot()) { return false }
  household = @household(sighting.slot())
  sighting.version == household.digests.find(original.digest)
    and (household.digests.has(original.digest)
      or household.knows(original)
      or district_of(household.path) == district_of(original.path))
}

spec fn Ledger.all_fit(self, forms: [Form], standings: [Standing]) -> Bool {
  standings.size == forms.size and every at, standing in standings {
    if standing is :returning(sighting) { @fits(forms[at].original, sighting) }
  }
}

// The standings that the plan's forms have under its list.
pub fn Ledger.standings(self, plan: Plan) -> List<Standing> {
  @recognize(plan.forms(), plan.listed)
}

pub fn Ledger.recognize(self, forms: [Form], listed: Set<Text> = Set()) -> List<Standing> {
  claim @all_fit(forms, result)

  // No two forms are taken for the same household, even if their bytes are the same.
  claim is_one_to_one(result)

  // Bytes that researchers already have never count as a new household, nor are they paired. No
  // others are taken for a copy.
  claim every at, form in forms {
    if @has_released(form.original.digest) {
      not is_stranger(result[at]) and result[at] is not :rival | :in_doubt
    } else {
      result[at] is :newcomer | :returning(_) | :rival | :in_doubt
    }
  }

  // Researchers would link such bytes to whoever released them, so they stand for nobody else.
  claim every at, form in forms {
    if @has_released(form.original.digest) and result[at] is :returning(sighting) {
      @household(sighting.slot()).digests.has(form.original.digest)
    }
  }

  // A file is a newcomer only if its district has no missing household left.
  claim every at, form in forms {
    every slot: Slot {
      if result[at] is :newcomer
          and @has_slot(slot)
          and district_of(@household(slot).path) == district_of(form.original.path) {
        is_found(result, slot)
      }
    }
  }

  // A file that's where a household's was, or has bytes that were withheld for it, isn't a
  // stranger.
  claim every at, form in forms {
    every slot: Slot {
      if is_stranger(result[at]) and @has_slot(slot) { not @household(slot).knows(form.original) }
    }
  }

  // A newcomer isn't a copy of a correction or a rival. Nor is a copy of a correction paired,
  // unless that correction was paired itself.
  claim every at, form in forms {
    every other_at, other in forms {
      if form.original.digest == other.original.digest {
        (result[at] is :newcomer) == (result[other_at] is :newcomer)
          and if is_paired(result[at]) { is_paired(result[other_at]) or result[other_at] is :rival }
      }
    }
  }

  // No household is missing while a file with bytes that it released is left over.
  claim every at, form in forms {
    every slot: Slot {
      if result[at] is not :returning(_)
          and @has_slot(slot)
          and @household(slot).digests.has(form.original.digest) {
        is_found(result, slot)
      }
    }
  }

  // Each rule only gets the files that the stronger ones before it have left open.
  var recognition = Recognition(self, forms)
  recognition.settle_released_bytes()
  recognition.settle_corrections()
  recognition.settle_known_files()
  recognition.settle_unknown_files(listed)

  // Rule 5: the rest are newcomers.
  recognition.standings()
}

// Rule 1: a file with released bytes is that household's form, or else a copy.
fn Recognition.settle_released_bytes(edit self) {
  @match_released_bytes()
  @settle_copies()
}

// Rule 2: new bytes are a missing household's correction, if it knows the file's path or its bytes.
fn Recognition.settle_corrections(edit self) {
  @leads = @find_leads()
  @match_corrections()

  // Only now is it clear who has just gone missing. This can't wait until the rivals are settled,
  // since a household whose match is taken back has none.
  @doubt_returns()
}

// Rule 3: any other file that a household knows is its rival, or else is in doubt. Paired with
// whoever is missing, such a file could count as a second household, or as the wrong one.
fn Recognition.settle_known_files(edit self) {
  // A rival can later become its household's correction. So a file that may be another's is doubted
  // before the found households claim theirs.
  @doubt_contested()
  @settle_rivals()

  // A doubt spreads to the same bytes elsewhere, but it comes last so as to take nobody's rival.
  @doubt_copies()
}

// Rule 4: the files that no household knows are paired with their districts' missing households.
fn Recognition.settle_unknown_files(edit self, listed: Set<Text>) {
  @pair(listed)

  // Each pair has found one more household, so a copy of its file has only now become a rival.
  @settle_rivals()

  // What's then left could be neither paired nor claimed, and may still not be a newcomer.
  @doubt_unpaired()
}

// Nothing but its district links the file to a released household.
spec fn is_stranger(standing: Standing) -> Bool { standing is :newcomer or is_paired(standing) }

spec fn is_paired(standing: Standing) -> Bool {
  standing is :returning(sighting) and sighting.is_paired
}

// For each household that was found, the position of its form and how it was found.
fn matches_in(standings: [Standing]) -> Map<Slot, (Size, Sighting)> {
  claim every slot: Slot { result.has(slot) == is_found(standings, slot) }
  claim every slot: Slot {
    if result.get(slot) is some((at, sighting)) {
      standings.get(at) == Standing.returning(sighting) and sighting.slot() == slot
    }
  }

  var matches = Map<Slot, (Size, Sighting)>()
  for at, standing in standings {
    if standing is :returning(sighting) { matches[sighting.slot()] = (at, sighting) }
  }

  matches
}
