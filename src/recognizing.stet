// Works out which of the ledger's households each form is from.
part of ledgers

// Where the ledger has a household.
data Slot { cohort: Size, position: Size }

fn Ledger.household(self, slot: Slot) -> read Household {
  @cohorts[slot.cohort].households[slot.position]
}

// Where the ledger has a form's household.
pub data Sighting {
  cohort: Size,
  position: Size,
  // Which released version the form is. It's none if the form has changed to something new.
  version: Size?,
  // Whether it's only a guess, since they share nothing but a district.
  is_paired: Bool = false,
}

fn Sighting.slot(self) -> Slot { Slot { cohort: @cohort, position: @position } }

pub fn Ledger.last_path(self, sighting: Sighting) -> Str { @household(sighting.slot()).path }

pub type Standing =
  | newcomer
  | returning(Sighting)
  // A released version of a household that's also here in another version. Researchers would know
  // its bytes, so it can't hide among newcomers.
  | second_version
  // It's left over, and has the bytes of a released form. Researchers would know those too.
  | released_copy

// What may have happened to a file since the last release. `renamed` changes one name in its path.
type Evidence =
  | untouched
  | renamed(level: Size)
  | moved
  | corrected
  | moved_while_withheld
  | resaved

// What would have stayed the same.
fn Evidence.key(self, path: Str, digest: Str) -> (Text, Text) {
  match self {
    :untouched => (path, digest)
    :renamed(level) => (without_name(path, level), digest)
    :moved | :moved_while_withheld => ("", digest)
    :corrected => (path, "")
    :resaved => (district_of(path), "")
  }
}

// The keys that this household's form may have.
fn Evidence.keys_of(self, household: Household) -> List<(Text, Text)> {
  match self {
    :untouched | :renamed(_) | :moved =>
      household.digests.map(digest => @key(household.path, digest))
    :corrected | :resaved => [@key(household.path, "")]
    :moved_while_withheld => {
      digest = household.withheld_digest else return []
      [@key(household.path, digest)]
    }
  }
}

fn without_name(path: Str, level: Size) -> Text {
  var rest = ""
  for at, name in path.split('/').list() {
    if at != level { rest += "/{name}" }
  }

  rest
}

fn district_of(path: Str) -> Text { path.cut_last('/').0 }

// A path that isn't UTF-8 is escaped in its text, which would sort in another order.
fn byte_order(path: Str) -> List<u8> { system.raw_name_bytes(path) }

spec fn Ledger.has_released(self, digest: Str) -> Bool {
  any cohort in @cohorts {
    any household in cohort.households { household.digests.has(digest) }
  }
}

// No two forms are taken for the same household, even if their bytes are the same.
pub fn Ledger.recognize(self, forms: [Form]) -> List<Standing> {
  claim result.size == forms.size

  // Bytes that researchers already have never count as a new household, and no others as a copy.
  claim every at, form in forms {
    if @has_released(form.original.digest) {
      result[at] is not :newcomer
    } else {
      result[at] is not :released_copy
    }
  }

  var standings = List.filled(forms.size, Standing.newcomer)
  @match_by(:untouched, forms, edit standings)

  // Bytes alone could mix up households with the same answers, and then their districts would be
  // pooled.
  for level in reverse 0..district_depth + 1 { @match_by(:renamed(level), forms, edit standings) }
  @match_by(:moved, forms, edit standings)

  released = @released_digests()
  mark_second_versions(released, forms, edit standings)
  @match_by(:corrected, forms, edit standings)
  mark_copies(released, forms, edit standings)
  @match_by(:moved_while_withheld, forms, edit standings)

  // A form that's saved again under a new name keeps neither its path nor its bytes. As a newcomer,
  // it would be counted apart from its cohort, and researchers could subtract that count. So a
  // district's unrecognized files are taken for corrections of its missing households, one for one.
  @match_by(:resaved, forms, edit standings)
  standings
}

spec fn only_matches_added(before: [Standing], after: [Standing]) -> Bool {
  after.size == before.size
    and every at, standing in after { standing == before[at] or standing is :returning(_) }
}

// Matches the forms and the households that are both still unmatched.
fn Ledger.match_by(self, evidence: Evidence, forms: [Form], edit standings: List<Standing>) {
  claim only_matches_added(old standings, standings)

  var found = found_in(standings)
  var missing = @slots_outside(found), unmatched = newcomers_in(standings)
  if missing.is_empty() or unmatched.is_empty() { return }

  // Pairs are made in byte order of path, and candidates are taken from the end.
  is_paired = evidence is :resaved
  if is_paired {
    unmatched.sort_by(at => byte_order(forms[at].original.path))
    missing.sort_by(slot => byte_order(@household(slot).path))
    missing.reverse()
  }

  var candidates = @index(missing, evidence)
  for at in unmatched {
    original = forms[at].original
    edit matching = candidates.get(evidence.key(original.path, original.digest)) else continue
    slot = pop_unfound(edit matching, found) else continue
    found.add(slot)
    version = @household(slot).digests.find(original.digest)
    standings[at] =
      :returning(Sighting { cohort: slot.cohort, position: slot.position, version, is_paired })
  }
}

// The households that a form has been taken for.
fn found_in(standings: [Standing]) -> Set<Slot> {
  var found = Set<Slot>()
  for standing in standings {
    if standing is :returning(sighting) { found.add(sighting.slot()) }
  }

  found
}

fn Ledger.slots_outside(self, found: Set<Slot>) -> List<Slot> {
  var slots = List<Slot>()
  for number, cohort in @cohorts {
    for position in 0..cohort.households.size {
      slot = Slot { cohort: number, position }
      if not found.has(slot) { slots.push(slot) }
    }
  }

  slots
}

fn newcomers_in(standings: [Standing]) -> List<Size> {
  var newcomers = List<Size>()
  for at, standing in standings {
    if standing is :newcomer { newcomers.push(at) }
  }

  newcomers
}

fn Ledger.index(self, slots: [Slot], evidence: Evidence) -> Map<(Text, Text), List<Slot>> {
  var index = Map<(Text, Text), List<Slot>>()
  for slot in slots {
    for key in evidence.keys_of(@household(slot)) { index.get_or_insert(key, []).push(slot) }
  }

  index
}

// A household is a candidate for each of its versions, and another may have been found first.
fn pop_unfound(edit candidates: List<Slot>, found: Set<Slot>) -> Slot? {
  while candidates.pop() is some(slot) {
    if not found.has(slot) { return slot }
  }

  none
}

fn Ledger.released_digests(self) -> Set<Text> {
  claim every digest: Text { result.has(digest) == @has_released(digest) }

  var digests = Set<Text>()
  for cohort in @cohorts {
    for household in cohort.households { digests.extend(household.digests) }
  }

  digests
}

fn mark_second_versions(released: Set<Text>, forms: [Form], edit standings: List<Standing>) {
  var unmatched = copy released
  for at, form in forms {
    if standings[at] is :returning(_) { _ = unmatched.swap_remove(form.original.digest) }
  }

  for at, form in forms {
    if unmatched.has(form.original.digest) { standings[at] = :second_version }
  }
}

fn mark_copies(released: Set<Text>, forms: [Form], edit standings: List<Standing>) {
  for at, form in forms {
    if standings[at] is :newcomer and released.has(form.original.digest) {
      standings[at] = :released_copy
    }
  }
}
