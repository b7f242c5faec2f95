// A household that asks to be left out may have answers in more files than the listed one: in a
// copy, a backup or an earlier release. So its bytes are *barred*, whichever file they're in.
part of ledgers

// What ties a file to a household, other than its bytes. A left-over file has only its path.
type Tie = taken_for(Slot) | left_at(Text)

fn tie_of(form: Form, standing: Standing) -> Tie {
  if standing is :returning(sighting) { return :taken_for(sighting.slot()) }
  :left_at(form.original.path)
}

spec fn is_listed(digest: Str, listed: Set<Text>, forms: [Form]) -> Bool {
  any form in forms {
    listed.has(form.original.path) and form.original.digest == digest
  }
}

// A listed file has these bytes, or had them while it was in doubt.
spec fn Ledger.is_asked(self, digest: Str, listed: Set<Text>, forms: [Form]) -> Bool {
  is_listed(digest, listed, forms) or any doubt in @doubts {
    doubt.digests.has(digest)
      and (listed.has(doubt.path) or any other in doubt.digests { is_listed(other, listed, forms) })
  }
}

// The ledger has these bytes for the household. Or they're in a file that was taken for it, or
// that's left over where its form or a rival was.
spec fn Ledger.may_be_from(
  self,
  slot: Slot,
  digest: Str,
  forms: [Form],
  standings: [Standing],
) -> Bool {
  if not @has_slot(slot) { return false }
  household = @household(slot)
  household.digests.has(digest)
    or household.rival_digests.has(digest)
    or household.withheld_digest == digest
    or any at, form in forms {
      form.original.digest == digest and match standings.get(at) {
        some(:returning(sighting)) => sighting.slot() == slot
        else =>
          household.path == form.original.path or household.rival_paths.has(form.original.path)
      }
    }
}

// A listed file has these bytes, or may be from the same household as they are.
spec fn Ledger.is_barred(
  self,
  digest: Str,
  listed: Set<Text>,
  forms: [Form],
  standings: [Standing],
) -> Bool {
  @is_asked(digest, listed, forms) or any slot: Slot {
    @may_be_from(slot, digest, forms, standings) and any asked: Text {
      @is_asked(asked, listed, forms) and @may_be_from(slot, asked, forms, standings)
    }
  }
}

// The checksums that a release mustn't have, if the files at these paths are to be left out.
pub fn Ledger.barred_digests(
  self,
  listed: Set<Text>,
  forms: [Form],
  standings: [Standing],
) -> Set<Text> {
  proved require standings.size == forms.size
  claim every digest: Text {
    result.has(digest) == @is_barred(digest, listed, forms, standings)
  }

  if listed.is_empty() { return Set() }

  asked = @asked_digests(listed, forms)
  by_tie = digests_by_tie(forms, standings)
  var barred = copy asked
  slots = @slots()
  for done, slot in slots {
    invariant every digest: Text {
      barred.has(digest)
        == (asked.has(digest) or any earlier in slots[..done] {
          @may_be_from(earlier, digest, forms, standings) and any other: Text {
            asked.has(other) and @may_be_from(earlier, other, forms, standings)
          }
        })
    }

    answers = @answers_of(slot, by_tie)
    prove every digest: Text {
      answers.has(digest) == @may_be_from(slot, digest, forms, standings)
    }

    if answers.any(digest => asked.has(digest)) { barred.extend(answers) }
  }

  barred
}

fn Ledger.asked_digests(self, listed: Set<Text>, forms: [Form]) -> Set<Text> {
  claim every digest: Text { result.has(digest) == @is_asked(digest, listed, forms) }

  present = digests_at(listed, forms)
  var asked = copy present
  for doubt in @doubts {
    if listed.has(doubt.path) or doubt.digests.any(digest => present.has(digest)) {
      asked.extend(doubt.digests)
    }
  }

  asked
}

fn digests_at(paths: Set<Text>, forms: [Form]) -> Set<Text> {
  claim every digest: Text { result.has(digest) == is_listed(digest, paths, forms) }

  var digests = Set<Text>()
  for form in forms {
    if paths.has(form.original.path) { digests.add(form.original.digest) }
  }

  digests
}

spec fn is_tied(by_tie: Map<Tie, List<Text>>, tie: Tie, digest: Str) -> Bool {
  by_tie.get(tie) is some(digests) and digests.has(digest)
}

fn digests_by_tie(forms: [Form], standings: [Standing]) -> Map<Tie, List<Text>> {
  proved require standings.size == forms.size
  claim every tie: Tie {
    every digest: Text {
      is_tied(result, tie, digest) == any at, form in forms {
        form.original.digest == digest and tie_of(form, standings[at]) == tie
      }
    }
  }

  var by_tie = Map<Tie, List<Text>>()
  for at, form in forms {
    invariant every tie: Tie {
      every digest: Text {
        is_tied(by_tie, tie, digest) == any earlier in 0..at {
          forms[earlier].original.digest == digest
            and tie_of(forms[earlier], standings[earlier]) == tie
        }
      }
    }

    by_tie.get_or_insert(tie_of(form, standings[at]), []).push(form.original.digest)
  }

  by_tie
}

// The checksums of all that may be this household's answers, in the ledger or in the tree.
fn Ledger.answers_of(self, slot: Slot, by_tie: Map<Tie, List<Text>>) -> List<Text> {
  proved require @has_slot(slot)
  claim every digest: Text {
    household = @household(slot)
    result.has(digest)
      == (household.digests.has(digest)
        or household.rival_digests.has(digest)
        or household.withheld_digest == digest
        or is_tied(by_tie, :taken_for(slot), digest)
        or is_tied(by_tie, :left_at(household.path), digest)
        or any path in household.rival_paths { is_tied(by_tie, :left_at(path), digest) })
  }

  household = @household(slot)
  var answers = household.digests + household.withheld()
  answers.extend(by_tie.get(:taken_for(slot)) else [])
  answers + digests_left_at(household.paths(), by_tie)
}

fn digests_left_at(paths: [Text], by_tie: Map<Tie, List<Text>>) -> List<Text> {
  claim every digest: Text {
    result.has(digest) == any path in paths { is_tied(by_tie, :left_at(path), digest) }
  }

  var digests = List<Text>()
  for path in paths { digests.extend(by_tie.get(:left_at(path)) else []) }
  digests
}
