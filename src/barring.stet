// A household that asks to be left out may have answers in more files than the listed one: in a
// copy, a backup or an earlier release. So its bytes are *barred*, whichever file they're in.
part of ledgers

// What ties a file to a household, other than its bytes. A left-over file has only its path.
type Tie = taken_for(Slot) | left_at(Text)

fn tie_of(form: Form, standing: Standing) -> Tie {
  if standing is :returning(sighting) { return :taken_for(sighting.slot()) }
  :left_at(form.original.path)
}

// The checksums that a release mustn't have, if the files at these paths are to be left out.
pub fn Ledger.barred_digests(
  self,
  listed: Set<Text>,
  forms: [Form],
  standings: [Standing],
) -> Set<Text> {
  proved require standings.size == forms.size

  if listed.is_empty() { return Set() }

  asked = digests_at(listed, forms)
  by_tie = digests_by_tie(forms, standings)
  var barred = copy asked
  for slot in @slots() {
    answers = @answers_of(slot, by_tie)
    if answers.any(digest => asked.has(digest)) { barred.extend(answers) }
  }

  barred
}

pub fn Ledger.are_listed_left_out(self, plan: Plan, listed: Set<Text>) -> Bool {
  if listed.is_empty() { return true }

  forms = plan.forms()
  barred = @barred_digests(listed, forms, @recognize(forms))
  plan.entries.all(entry => {
    entry.fate is :withheld(_)
      or not (barred.has(entry.form.original.digest) or barred.has(entry.shown_digest()))
  })
}

fn digests_at(paths: Set<Text>, forms: [Form]) -> Set<Text> {
  var digests = Set<Text>()
  for form in forms {
    if paths.has(form.original.path) { digests.add(form.original.digest) }
  }

  digests
}

fn digests_by_tie(forms: [Form], standings: [Standing]) -> Map<Tie, List<Text>> {
  proved require standings.size == forms.size

  var by_tie = Map<Tie, List<Text>>()
  for at, form in forms {
    by_tie.get_or_insert(tie_of(form, standings[at]), []).push(form.original.digest)
  }

  by_tie
}

// The checksums of all that may be this household's answers, in the ledger or in the tree.
fn Ledger.answers_of(self, slot: Slot, by_tie: Map<Tie, List<Text>>) -> List<Text> {
  household = @household(slot)
  var answers = household.digests + household.rival_digests
  if household.withheld_digest is some(digest) { answers.push(digest) }
  answers.extend(by_tie.get(:taken_for(slot)) else [])
  answers.extend(by_tie.get(:left_at(household.path)) else [])
  for path in household.rival_paths { answers.extend(by_tie.get(:left_at(path)) else []) }
  answers
}
