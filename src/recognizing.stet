// Works out which of the ledger's households each form is from.
part of ledgers

// Where the ledger has a form's household.
pub data Sighting {
  cohort: Size,
  position: Size,
  // Which released version the form is. It's none if the form has changed to something new.
  version: Size?,
  // Whether it's only a guess, since they share nothing but a district.
  is_paired: Bool = false,
}

pub type Standing =
  | newcomer
  | returning(Sighting)
  // A released version of a household that's also here in another version. Researchers would know
  // its bytes, so it can't hide among newcomers.
  | second_version
  // It's left over, and has the bytes of a released form. Researchers would know those too.
  | released_copy

// What may have happened to a file since the last release. `renamed` changes one name in its path.
type Evidence = untouched | renamed(level: Size) | moved | corrected | moved_while_withheld

// What would have stayed the same.
fn Evidence.key(self, path: Str, digest: Str) -> (Text, Text) {
  match self {
    :untouched => (path, digest)
    :renamed(level) => (without_name(path, level), digest)
    :moved | :moved_while_withheld => ("", digest)
    :corrected => (path, "")
  }
}

// The keys that this household's form may have.
fn Evidence.keys_of(self, household: Household) -> List<(Text, Text)> {
  if self is :moved_while_withheld {
    digest = household.withheld_digest else return []
    return [@key(household.path, digest)]
  }

  household.digests.map(digest => @key(household.path, digest))
}

fn without_name(path: Str, level: Size) -> Text {
  var rest = ""
  for at, name in path.split('/').list() {
    if at != level { rest += "/{name}" }
  }

  rest
}

spec fn Ledger.has_released(self, digest: Str) -> Bool {
  any cohort in @cohorts {
    any household in cohort.households { household.digests.has(digest) }
  }
}

// No two forms are taken for the same household, even if their bytes are the same.
pub fn Ledger.recognize(self, forms: [Form]) -> List<Standing> {
  claim result.size == forms.size

  // Bytes that researchers already have never count as a new household, and no others as a copy.
  claim every at, form in forms {
    if @has_released(form.original.digest) {
      result[at] is not :newcomer
    } else {
      result[at] is not :released_copy
    }
  }

  var standings = List.filled(forms.size, Standing.newcomer)
  @match_by(:untouched, forms, edit standings)

  // Bytes alone could mix up households with the same answers, and then their districts would be
  // pooled.
  for level in reverse 0..district_depth + 1 { @match_by(:renamed(level), forms, edit standings) }
  @match_by(:moved, forms, edit standings)

  released = @released_digests()
  mark_second_versions(released, forms, edit standings)
  @match_by(:corrected, forms, edit standings)
  mark_copies(released, forms, edit standings)
  @match_by(:moved_while_withheld, forms, edit standings)
  @pair_with_missing(forms, edit standings)
  standings
}

// Says for each household of each cohort whether a form has been taken for it.
fn Ledger.found_in(self, standings: [Standing]) -> List<List<Bool>> {
  var is_found = @cohorts.map(cohort => List.filled(cohort.households.size, false))
  for standing in standings {
    if standing is :returning(sighting) { is_found[sighting.cohort][sighting.position] = true }
  }

  is_found
}

spec fn only_matches_added(before: [Standing], after: [Standing]) -> Bool {
  after.size == before.size
    and every at, standing in after { standing == before[at] or standing is :returning(_) }
}

// Matches the forms and the households that are both still unmatched.
fn Ledger.match_by(self, evidence: Evidence, forms: [Form], edit standings: List<Standing>) {
  claim only_matches_added(old standings, standings)

  var is_found = @found_in(standings)
  var candidates = @index_unfound(is_found, evidence)
  for at, form in forms {
    if standings[at] is not :newcomer { continue }

    key = evidence.key(form.original.path, form.original.digest)
    edit matching = candidates.get(key) else continue
    while matching.pop() is some((cohort, position)) {
      if is_found[cohort][position] { continue }  // Another of its versions was found first.

      is_found[cohort][position] = true
      version = @cohorts[cohort].households[position].digests.find(form.original.digest)
      standings[at] = :returning(Sighting { cohort, position, version })
      break
    }
  }
}

fn Ledger.released_digests(self) -> Set<Text> {
  claim every digest: Text { result.has(digest) == @has_released(digest) }

  var digests = Set<Text>()
  for cohort in @cohorts {
    for household in cohort.households { digests.extend(household.digests) }
  }

  digests
}

fn mark_second_versions(released: Set<Text>, forms: [Form], edit standings: List<Standing>) {
  var unmatched = copy released
  for at, form in forms {
    if standings[at] is :returning(_) { _ = unmatched.swap_remove(form.original.digest) }
  }

  for at, form in forms {
    if unmatched.has(form.original.digest) { standings[at] = :second_version }
  }
}

fn mark_copies(released: Set<Text>, forms: [Form], edit standings: List<Standing>) {
  for at, form in forms {
    if standings[at] is :newcomer and released.has(form.original.digest) {
      standings[at] = :released_copy
    }
  }
}

fn Ledger.index_unfound(
  self,
  is_found: [List<Bool>],
  evidence: Evidence,
) -> Map<(Text, Text), List<(Size, Size)>> {
  var index = Map<(Text, Text), List<(Size, Size)>>()
  for number, cohort in @cohorts {
    for position, household in cohort.households {
      if is_found[number][position] { continue }
      for key in evidence.keys_of(household) {
        index.get_or_insert(key, []).push((number, position))
      }
    }
  }

  index
}

// A form that's saved again under a new name keeps neither its path nor its bytes. As a newcomer,
// it would be counted apart from its cohort, and researchers could subtract that count. So a
// district's unrecognized files are taken for corrections of its missing households, one for one.
fn Ledger.pair_with_missing(self, forms: [Form], edit standings: List<Standing>) {
  claim only_matches_added(old standings, standings)

  missing = @missing_by_district(@found_in(standings))
  var unrecognized = List<Size>()
  for at, standing in standings {
    if standing is :newcomer { unrecognized.push(at) }
  }

  for district, local in unrecognized.group_by(at => district_of(forms[at].original.path)) {
    households = missing.get(district) else continue
    sightings = households.sorted_by(sighting => byte_order(@last_path(sighting)))
    files = local.sorted_by(at => byte_order(forms[at].original.path))
    for rank, at in files.first_items(sightings.size) {
      standings[at] = :returning(sightings[rank])
    }
  }
}

fn Ledger.missing_by_district(self, is_found: [List<Bool>]) -> Map<Text, List<Sighting>> {
  var missing = List<Sighting>()
  for cohort, members in is_found {
    for position, is_here in members {
      if not is_here {
        missing.push(Sighting { cohort, position, version: none, is_paired: true })
      }
    }
  }

  missing.group_by(sighting => district_of(@last_path(sighting)))
}

pub fn Ledger.last_path(self, sighting: Sighting) -> Str {
  @cohorts[sighting.cohort].households[sighting.position].path
}

fn district_of(path: Str) -> Text { path.cut_last('/').0 }

// A path that isn't UTF-8 is escaped in its text, which would sort in another order.
fn byte_order(path: Str) -> List<u8> { system.raw_name_bytes(path) }
