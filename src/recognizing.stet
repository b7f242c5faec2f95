// Works out which of the ledger's households each form is from.
part of ledgers

// Where the ledger has a form's household.
pub data Sighting {
  cohort: Size,
  position: Size,
  // Which released version the form is. It's none if the form has changed to something new.
  version: Size?,
  // Whether it's only a guess, since they share nothing but a district.
  is_paired: Bool = false,
}

fn Sighting.slot(self) -> Slot { Slot { cohort: @cohort, position: @position } }

pub fn Ledger.last_path(self, sighting: Sighting) -> Str { @household(sighting.slot()).path }

pub type Standing =
  | newcomer
  | returning(Sighting)
  // It's left over, and has the bytes of a released form. Researchers would know those, so it can't
  // hide among newcomers.
  | released_copy
  // It's a copy too, but its household was found in another version.
  | copy_of_other_version
  // It's left over, and may be a new version from a household that another form was taken for.
  | rival
  // It may be from a missing household, but nothing settles which.
  | in_doubt

spec fn is_found(standings: [Standing], slot: Slot) -> Bool {
  any standing in standings { standing is :returning(sighting) and sighting.slot() == slot }
}

spec fn is_one_to_one(standings: [Standing]) -> Bool {
  every at, one in standings {
    every other_at, other in standings {
      if at != other_at and one is :returning(first) and other is :returning(second) {
        first.slot() != second.slot()
      }
    }
  }
}

// The household knows the form or shares its district, and its version is the right one.
spec fn Ledger.fits(self, original: Questionnaire, sighting: Sighting) -> Bool {
  if not @has_slot(sighting.slot()) { return false }
  household = @household(sighting.slot())
  sighting.version == household.digests.find(original.digest)
    and (household.digests.has(original.digest)
      or household.knows(original)
      or district_of(household.path) == district_of(original.path))
}

spec fn Ledger.all_fit(self, forms: [Form], standings: [Standing]) -> Bool {
  standings.size == forms.size and every at, standing in standings {
    if standing is :returning(sighting) { @fits(forms[at].original, sighting) }
  }
}

// The standings that the plan's forms have under its list.
pub fn Ledger.standings(self, plan: Plan) -> List<Standing> {
  @recognize(plan.forms(), plan.listed)
}

pub fn Ledger.recognize(self, forms: [Form], listed: Set<Text> = Set()) -> List<Standing> {
  claim @all_fit(forms, result)

  // No two forms are taken for the same household, even if their bytes are the same.
  claim is_one_to_one(result)

  // Bytes that researchers already have never count as a new household, nor are they paired. No
  // others are taken for a copy.
  claim every at, form in forms {
    if @has_released(form.original.digest) {
      not is_stranger(result[at]) and result[at] is not :rival | :in_doubt
    } else {
      result[at] is :newcomer | :returning(_) | :rival | :in_doubt
    }
  }

  // Researchers would link such bytes to whoever released them, so they stand for nobody else.
  claim every at, form in forms {
    if @has_released(form.original.digest) and result[at] is :returning(sighting) {
      @household(sighting.slot()).digests.has(form.original.digest)
    }
  }

  // A file is a newcomer only if its district has no missing household left.
  claim every at, form in forms {
    every slot: Slot {
      if result[at] is :newcomer
          and @has_slot(slot)
          and district_of(@household(slot).path) == district_of(form.original.path) {
        is_found(result, slot)
      }
    }
  }

  // A file that's where a household's was, or has bytes that were withheld for it, isn't a
  // stranger.
  claim every at, form in forms {
    every slot: Slot {
      if is_stranger(result[at]) and @has_slot(slot) { not @household(slot).knows(form.original) }
    }
  }

  // A newcomer isn't a copy of a correction or a rival. Nor is a copy of a correction paired,
  // unless that correction was paired itself.
  claim every at, form in forms {
    every other_at, other in forms {
      if form.original.digest == other.original.digest {
        (result[at] is :newcomer) == (result[other_at] is :newcomer)
          and if is_paired(result[at]) { is_paired(result[other_at]) or result[other_at] is :rival }
      }
    }
  }

  // No household is missing while a file with bytes that it released is left over.
  claim every at, form in forms {
    every slot: Slot {
      if result[at] is not :returning(_)
          and @has_slot(slot)
          and @household(slot).digests.has(form.original.digest) {
        is_found(result, slot)
      }
    }
  }

  var work = Recognition(self, forms)
  work.match_released_bytes()
  released = @released_digests()
  others = unmatched_digests(released, forms, work.standings)
  set_aside(others, :copy_of_other_version, forms, edit work.standings)
  set_aside(released, :released_copy, forms, edit work.standings)

  work.leads = work.find_leads()
  work.match_corrections()
  work.doubt_returns()

  // Paired with whoever is missing, these could count as a second household, or the wrong one.
  work.doubt_contested()
  @set_aside_rivals(forms, edit work.standings)
  set_aside(
    unsettled_digests(work.leads, forms, work.standings),
    :in_doubt,
    forms,
    edit work.standings,
  )

  work.pair(listed)
  @set_aside_rivals(forms, edit work.standings)
  set_aside(
    @unpaired_digests(work.leads.doubts, forms, work.standings),
    :in_doubt,
    forms,
    edit work.standings,
  )
  work.standings
}

// Nothing but its district links the file to a released household.
spec fn is_stranger(standing: Standing) -> Bool { standing is :newcomer or is_paired(standing) }

// Matches each household with a form that has bytes which it released, if there's one left.
fn Recognition.match_released_bytes(edit self) {
  claim only_matches_added(old @standings, @standings, :moved)
  claim every at, form in @forms {
    every slot: Slot {
      if @is_open(at)
          and @ledger.has_slot(slot)
          and @household(slot).digests.has(form.original.digest) {
        @found.has(slot)
      }
    }
  }

  @match_by(:untouched, @open_files())

  // Bytes alone could mix up households with the same answers, and then their districts would be
  // pooled.
  for level in reverse 0..district_depth + 1 { @match_by(:renamed(level), @open_files()) }
  @match_by(:moved, @open_files())
}

spec fn is_paired(standing: Standing) -> Bool {
  standing is :returning(sighting) and sighting.is_paired
}

// The households that a form has been taken for.
fn found_in(standings: [Standing]) -> Set<Slot> {
  claim every slot: Slot { result.has(slot) == is_found(standings, slot) }

  var found = Set<Slot>()
  for standing in standings {
    if standing is :returning(sighting) { found.add(sighting.slot()) }
  }

  found
}

// For each household that was found, the position of its form and how it was found.
fn matches_in(standings: [Standing]) -> Map<Slot, (Size, Sighting)> {
  claim every slot: Slot { result.has(slot) == is_found(standings, slot) }
  claim every slot: Slot {
    if result.get(slot) is some((at, sighting)) {
      standings.get(at) == Standing.returning(sighting) and sighting.slot() == slot
    }
  }

  var matches = Map<Slot, (Size, Sighting)>()
  for at, standing in standings {
    if standing is :returning(sighting) { matches[sighting.slot()] = (at, sighting) }
  }

  matches
}

fn Ledger.missing(self, standings: [Standing]) -> List<Slot> {
  claim every slot: Slot {
    result.has(slot) == (@has_slot(slot) and not is_found(standings, slot))
  }

  found = found_in(standings)
  @slots().filter(slot => not found.has(slot))
}

fn newcomers_in(standings: [Standing]) -> List<Size> {
  claim every at in result { at < standings.size and standings[at] is :newcomer }
  claim every at, standing in standings {
    if standing is :newcomer { result.has(at) }
  }

  claim result.all_distinct(at => at)

  var newcomers = List<Size>()
  for at, standing in standings {
    if standing is :newcomer { newcomers.push(at) }
  }

  newcomers
}

// The released checksums that no matched form has.
fn unmatched_digests(released: Set<Text>, forms: [Form], standings: [Standing]) -> Set<Text> {
  proved require standings.size == forms.size
  claim every digest: Text {
    if result.has(digest) { released.has(digest) }
  }

  var unmatched = copy released
  for at, form in forms {
    if standings[at] is :returning(_) { _ = unmatched.swap_remove(form.original.digest) }
  }

  unmatched
}

// Gives this standing to the unmatched forms that have one of these checksums.
fn set_aside(digests: Set<Text>, reason: Standing, forms: [Form], edit standings: List<Standing>) {
  proved require standings.size == forms.size
  claim standings.size == forms.size
  claim every at, before in old standings {
    is_left_over = before is :newcomer and digests.has(forms[at].original.digest)
    standings[at] == if is_left_over { reason } else { before }
  }

  for at, form in forms {
    if standings[at] is :newcomer and digests.has(form.original.digest) { standings[at] = reason }
  }
}
