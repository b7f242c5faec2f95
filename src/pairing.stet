// A form that's saved again under a new name keeps neither its path nor its bytes. As a newcomer,
// it would be counted apart from its cohort, and researchers could subtract that count. So a
// district's unrecognized files are *paired* with its missing households, one for one.
//
// The counts depend only on how many of each cohort are paired, and how many of those are listed.
// So this chooses who takes part, and the chosen are then paired in byte order.
part of ledgers

// A file that's to be paired, and a household that takes part on its account.
data Pick { file: Size, slot: Slot }

fn Recognition.pair(edit self, listed: Set<Text>) {
  claim only_matches_added(old @settled, @settled, :resaved)

  // The listed files are paired apart, so that they take no place from the others.
  asked = digests_at(listed, @forms)
  var together = List<Pick>(), apart = List<Pick>()
  unrecognized = @open_files().group_by(at => district_of(@file(at).path))
  for district, missing in @missing().group_by(slot => @household(slot).district()) {
    picks = @pick(unrecognized.get(district) else continue, missing, asked)

    // If the list has changed within one cohort, the names' order is the only clue to who is on it.
    has_list_changed =
      picks.any(pick => @is_asked(pick.file, asked) != @household(pick.slot).was_listed)
    goes_by_names = has_list_changed and is_one_cohort(picks.map(pick => pick.slot))
    for pick in picks {
      if @is_asked(pick.file, asked) and not goes_by_names {
        apart.push(pick)
      } else {
        together.push(pick)
      }
    }
  }

  @pair_up(together)
  @pair_up(apart)
}

// `asked` has the listed files' checksums. A file with the same bytes counts as listed too.
fn Recognition.is_asked(self, at: Size, asked: Set<Text>) -> Bool { asked.has(@file(at).digest) }

// Pairs each district's picked files with its picked households, both in byte order of path.
fn Recognition.pair_up(edit self, picks: [Pick]) {
  claim only_matches_added(old @settled, @settled, :resaved)

  if picks.is_empty() { return }

  picked = Set.of(picks.map(pick => pick.slot))
  households =
    @missing().filter(slot => picked.has(slot)).sorted_by(slot => byte_order(@household(slot).path))
  @match_up(:resaved, picks.map(pick => pick.file), households.reversed())
}

// Files or households that wait to be picked, in order.
data Queues<T> { listed: Deque<T>, unlisted: Deque<T> }

fn queues_of<T: Copy>(items: [T], is_listed: fn(T) -> Bool) -> Queues<T> {
  var queues = Queues { listed: Deque<T>(), unlisted: Deque<T>() }
  for item in items {
    if is_listed(item) { queues.listed.push_back(item) } else { queues.unlisted.push_back(item) }
  }

  queues
}

// Chooses which of a district's files and missing households take part. The households that were
// found most recently come first. Among those, a listed file prefers one that was listed then, and
// an unlisted file one that wasn't.
fn Recognition.pick(self, unrecognized: [Size], missing: [Slot], asked: Set<Text>) -> List<Pick> {
  // Files that were in doubt come first, since they can't be newcomers.
  in_order = unrecognized.sorted_by(at => {
    path = @file(at).path
    (not @leads.doubts.has(path), byte_order(path))
  })

  var files = queues_of(in_order, at => @is_asked(at, asked)), picks = List<Pick>()
  by_release = missing
    .sorted_by(slot => (-@household(slot).last_found, byte_order(@household(slot).path)))
    .group_by(slot => @household(slot).last_found)
  for _, found_together in by_release {
    var households = queues_of(found_together, slot => @household(slot).was_listed)
    is_settled = pick_from(edit files.unlisted, edit households.unlisted, edit picks)
      and pick_from(edit files.listed, edit households.listed, edit picks)
      and pick_from(edit files.unlisted, edit households.listed, edit picks)
      and pick_from(edit files.listed, edit households.unlisted, edit picks)
    if not is_settled { break }
  }

  picks
}

// Picks one for one. If the files are too few for households of several cohorts, nothing says which
// of those are back, so it picks none and returns false.
fn pick_from(
  edit files: Deque<Size>,
  edit households: Deque<Slot>,
  edit picks: List<Pick>,
) -> Bool {
  if 0 < files.size < households.size and not is_one_cohort(households.map(slot => slot)) {
    return false
  }

  while not households.is_empty() and files.pop_front() is some(file) {
    picks.push(Pick { file, slot: households.pop_front() else panic("one is left") })
  }

  true
}

fn is_one_cohort(slots: [Slot]) -> Bool { slots.all(slot => slot.cohort == slots[0].cohort) }
