// The state of the work while one run's files are recognized. A file is *open* until a step has
// settled its standing. Files are named by their positions among the forms.
part of ledgers

type Recognition {
  ledger: read Ledger,
  forms: [Form],
  standings: List<Standing>,
  // The file that each household has been found in. The others are missing so far.
  found: Map<Slot, Size> = Map(),
  leads: Leads = Leads {},
}
  claim @ledger.all_fit(@forms, @standings) and is_one_to_one(@standings)
  claim every slot: Slot { @found.has(slot) == is_found(@standings, slot) }

fn Recognition.new(ledger: Ledger, forms: [Form]) -> Recognition {
  Recognition { ledger, forms, standings: List.filled(forms.size, Standing.newcomer) }
}

fn Recognition.file(self, at: Size) -> read Questionnaire { @forms[at].original }

fn Recognition.household(self, slot: Slot) -> read Household { @ledger.household(slot) }

fn Recognition.is_open(self, at: Size) -> Bool { @standings[at] is :newcomer }

fn Recognition.open_files(self) -> List<Size> {
  claim every at in result { at < @forms.size and @is_open(at) }
  claim every at in 0..@forms.size {
    if @is_open(at) { result.has(at) }
  }

  claim result.all_distinct(at => at)

  var files = List<Size>()
  for at in 0..@forms.size {
    if @is_open(at) { files.push(at) }
  }

  files
}

fn Recognition.missing(self) -> List<Slot> {
  claim every slot: Slot {
    result.has(slot) == (@ledger.has_slot(slot) and not @found.has(slot))
  }

  @ledger.slots().filter(slot => not @found.has(slot))
}

// Gives an open file a standing that takes it for nobody.
fn Recognition.settle(edit self, at: Size, standing: Standing) {
  proved require at < @forms.size, @is_open(at), standing is not :returning(_)

  @standings[at] = standing
}

// Takes an open file for a missing household.
fn Recognition.take_for(edit self, at: Size, slot: Slot, is_paired: Bool) {
  version = @household(slot).digests.find(@file(at).digest)
  sighting = Sighting { cohort: slot.cohort, position: slot.position, version, is_paired }
  @standings[at] = :returning(sighting)
  @found[slot] = at
}

// Takes a match back. The file is in doubt, and its household is missing again.
fn Recognition.doubt_match(edit self, at: Size, sighting: Sighting) {
  @standings[at] = :in_doubt
  _ = @found.swap_remove(sighting.slot())
}
