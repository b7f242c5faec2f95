// The state of the work while one run's files are recognized. A file is *open* until a step has
// settled its standing. Files are named by their positions among the forms.
part of ledgers

type Recognition {
  ledger: read Ledger,
  forms: [Form],
  // Each file's standing, which is none while it's open.
  settled: List<Standing?>,
  // The file that each household has been found in. The others are missing so far.
  found: Map<Slot, Size> = Map(),
  leads: Leads = Leads {},
}
  claim @settled.size == @forms.size
  // Each match fits, and is its household's only one.
  claim every at, form in @forms {
    if @settled.get(at) is some(some(:returning(sighting))) {
      @ledger.fits(form.original, sighting) and @found.get(sighting.slot()) == at
    }
  }
  claim every slot: Slot {
    if @found.get(slot) is some(at) {
      @settled.get(at) is some(some(:returning(sighting))) and sighting.slot() == slot
    }
  }

fn Recognition.new(ledger: Ledger, forms: [Form]) -> Recognition {
  Recognition { ledger, forms, settled: List.filled(forms.size, none) }
}

fn Recognition.file(self, at: Size) -> read Questionnaire { @forms[at].original }

fn Recognition.household(self, slot: Slot) -> read Household { @ledger.household(slot) }

fn Recognition.is_open(self, at: Size) -> Bool { @settled[at] is none }

fn Recognition.open_files(self) -> List<Size> {
  claim every at in result { at < @forms.size and @is_open(at) }
  claim every at in 0..@forms.size {
    if @is_open(at) { result.has(at) }
  }

  claim result.all_distinct(at => at)

  var files = List<Size>()
  for at in 0..@forms.size {
    if @is_open(at) { files.push(at) }
  }

  files
}

fn Recognition.missing(self) -> List<Slot> {
  claim every slot: Slot {
    result.has(slot) == (@ledger.has_slot(slot) and not @found.has(slot))
  }

  @ledger.slots().filter(slot => not @found.has(slot))
}

// The outcome if the work stopped here: a file that no rule has settled is a newcomer.
fn Recognition.standings(self) -> List<Standing> {
  claim result.size == @forms.size
  claim every at, standing in result { standing == (@settled[at] else Standing.newcomer) }
  claim @ledger.all_fit(@forms, result) and is_one_to_one(result)
  claim every slot: Slot { is_found(result, slot) == @found.has(slot) }

  @settled.map(standing => standing else :newcomer)
}

// Gives an open file a standing that takes it for nobody.
fn Recognition.settle(edit self, at: Size, standing: Standing) {
  proved require at < @forms.size, @is_open(at), standing is not :returning(_)

  @settled[at] = standing
}

// Takes an open file for a missing household.
fn Recognition.take_for(edit self, at: Size, sighting: Sighting) {
  proved require at < @forms.size, @is_open(at), not @found.has(sighting.slot())
  proved require @ledger.fits(@forms[at].original, sighting)

  @settled[at] = :returning(sighting)
  @found[sighting.slot()] = at
}

// Takes a match back. The file is in doubt, and its household is missing again.
fn Recognition.doubt_match(edit self, at: Size, sighting: Sighting) {
  proved require at < @forms.size, @settled[at] == some(Standing.returning(sighting))

  @settled[at] = :in_doubt
  _ = @found.swap_remove(sighting.slot())
}
