// A household's *rivals* are the left-over files that may be its form, in a new version, although
// another file was taken for it. That happens when a form is corrected and a backup or a copy stays
// in the tree. Counted as other households, they could be subtracted from their own group.
part of ledgers

// The file is where the household's form or a rival was, or has bytes that were withheld for it.
spec fn Household.knows(self, original: Questionnaire) -> Bool {
  @path == original.path
    or @rival_paths.has(original.path)
    or @withheld_digest == original.digest
    or @rival_digests.has(original.digest)
}

// For each rival, the position of the form that was taken for its household. A file with released
// bytes is withheld as a copy, but is listed too, so that it's still known if they change.
pub fn Ledger.rivals(self, forms: [Form], standings: [Standing]) -> List<Size?> {
  var by_path = Map<Text, Size>(), by_digest = Map<Text, Size>()
  for at, standing in standings {
    :returning(sighting) = standing else continue
    household = @household(sighting.slot())
    by_path[household.path] = at
    for path in household.rival_paths { by_path[path] = at }
    for digest in household.rival_digests { by_digest[digest] = at }
    if household.withheld_digest is some(digest) { by_digest[digest] = at }
    if sighting.version is none { by_digest[forms[at].original.digest] = at }
  }

  // A copy of a rival is one too.
  for at, form in forms {
    if standings[at] is not :returning(_) and by_path.get(form.original.path) is some(taken) {
      by_digest[form.original.digest] = taken
    }
  }

  List.filled_by(forms.size, at => {
    if standings[at] is :returning(_) { return none }
    by_path.get(forms[at].original.path) else by_digest.get(forms[at].original.digest)
  })
}

fn Ledger.set_aside_rivals(self, forms: [Form], edit standings: List<Standing>) {
  if not standings.has(:newcomer) { return }

  for at, taken in @rivals(forms, standings) {
    if standings[at] is :newcomer and taken is not none { standings[at] = :rival }
  }
}

// The paths where a new version may be a rival, or was one. A missing household may have been at
// the same path long ago, and mustn't take that file for its own correction.
fn Ledger.contested_paths(self, standings: [Standing]) -> Set<Text> {
  var paths = Set<Text>()
  for standing in standings {
    if standing is :returning(sighting) { paths.add(@household(sighting.slot()).path) }
  }

  for cohort in @cohorts {
    for household in cohort.households { paths.extend(household.rival_paths) }
  }

  paths
}

// The files that are rivals of each form, by that form's position.
fn Ledger.rivals_by_form(
  self,
  forms: [Form],
  standings: [Standing],
) -> Map<Size, List<Questionnaire>> {
  var by_form = Map<Size, List<Questionnaire>>()
  for at, rival_of in @rivals(forms, standings) {
    if rival_of is some(taken) { by_form.get_or_insert(taken, []).push(forms[at].original) }
  }

  by_form
}

// The household is about to be updated with the form that was `taken` for it, which replaces its
// path and its withheld bytes.
fn Household.remember_rivals(edit self, taken: Questionnaire, rivals: [Questionnaire]) {
  // A rival at the form's own path comes before any copy, and stays there in later releases.
  paths = Set.of(rivals.map(rival => rival.path).sorted())
  stayed = ([@path] + @rival_paths).filter(path => paths.has(path))
  @rival_paths = Set.of(stayed).union(paths).keys()

  var digests = Set.of(@rival_digests)
  if @withheld_digest is some(replaced) and replaced != taken.digest { digests.add(replaced) }
  digests.extend(rivals.map(rival => rival.digest))
  @rival_digests = digests.keys().sorted()
}
