// A form that's saved again under a new name keeps neither its path nor its bytes. As a newcomer,
// it would be counted apart from its cohort, and researchers could subtract that count. So a
// district's unrecognized files are *paired* with its missing households, one for one.
//
// The counts depend only on how many of each cohort are paired, and how many of those are listed.
// So this chooses who takes part, and the chosen are then paired in byte order.
part of ledgers

// Files and households that are paired with one another, in each district.
data Lineup { paths: Set<Text> = Set(), slots: Set<Slot> = Set() }

// A file that's to be paired, and a household that takes part on its account.
data Pick { path: Text, is_listed: Bool, slot: Slot }

// Pairs each district's files and households in byte order of path.
fn Recognition.pair_up(edit self, lineup: Lineup) {
  if lineup.paths.is_empty() { return }

  households = @missing()
    .filter(slot => lineup.slots.has(slot))
    .sorted_by(slot => byte_order(@household(slot).path))
  files = @open_files().filter(at => lineup.paths.has(@file(at).path))
  @match_up(:resaved, files, households.reversed())
}

// The listed files have a lineup of their own, so that they take no place from the others.
fn Ledger.line_up(
  self,
  listed: Set<Text>,
  doubted: Map<Text, Size>,
  forms: [Form],
  standings: [Standing],
) -> [Lineup; 2] {
  var lineups = [Lineup {}, Lineup {}]
  asked = digests_at(listed, forms)
  unrecognized = newcomers_in(standings).group_by(at => district_of(forms[at].original.path))
  for district, slots in @missing(standings).group_by(slot => @household(slot).district()) {
    local = unrecognized.get(district) else continue

    // Files that were in doubt come first, since they can't be newcomers.
    files = local
      .map(at => forms[at].original)
      .sorted_by(file => (not doubted.has(file.path), byte_order(file.path)))
    picks = @pick(files, slots, asked)

    // If the list has changed within one cohort, the names' order is the only clue to who is on it.
    has_list_changed = picks.any(pick => pick.is_listed != @household(pick.slot).was_listed)
    is_mixed = has_list_changed and is_one_cohort(picks.map(pick => pick.slot))
    for pick in picks {
      edit lineup = lineups[Int(pick.is_listed and not is_mixed)]
      lineup.paths.add(pick.path)
      lineup.slots.add(pick.slot)
    }
  }

  lineups
}

// The households that were found most recently come first. Among those, a listed file prefers one
// that was listed then, and an unlisted file one that wasn't. This stops where the files are too
// few for households of several cohorts, since nothing says which of those are back.
fn Ledger.pick(self, files: [Questionnaire], missing: [Slot], asked: Set<Text>) -> List<Pick> {
  var picks = List<Pick>()
  var paths = [Deque<Text>(), Deque<Text>()]
  for file in files { paths[Int(asked.has(file.digest))].push_back(file.path) }

  by_release = missing
    .sorted_by(slot => (-@household(slot).last_found, byte_order(@household(slot).path)))
    .group_by(slot => @household(slot).last_found)
  for _, found_together in by_release {
    var slots = [Deque<Slot>(), Deque<Slot>()]
    for slot in found_together { slots[Int(@household(slot).was_listed)].push_back(slot) }

    for (is_listed, was_listed) in [(false, false), (true, true), (false, true), (true, false)] {
      edit waiting = paths[Int(is_listed)]
      edit equals = slots[Int(was_listed)]
      if 0 < waiting.size < equals.size and not is_one_cohort(equals.map(slot => slot)) {
        return picks
      }

      while not equals.is_empty() and waiting.pop_front() is some(path) {
        picks.push(Pick { path, is_listed, slot: equals.pop_front() else panic("one is left") })
      }
    }
  }

  picks
}

fn is_one_cohort(slots: [Slot]) -> Bool { slots.all(slot => slot.cohort == slots[0].cohort) }
