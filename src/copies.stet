// Settles the files that have released bytes. Researchers would link such bytes to whoever released
// them, so each file is that household's form, or else a copy.
part of ledgers

// Matches each household with a form that has bytes which it released, if there's one left.
fn Recognition.match_released_bytes(edit self) {
  claim only_matches_added(old @settled, @settled, :moved)
  claim every at, form in @forms {
    every slot: Slot {
      if @is_open(at)
          and @ledger.has_slot(slot)
          and @household(slot).digests.has(form.original.digest) {
        @found.has(slot)
      }
    }
  }

  @match_by(:untouched, @open_files())

  // Bytes alone could mix up households with the same answers, and then their districts would be
  // pooled.
  for level in reverse 0..district_depth + 1 { @match_by(:renamed(level), @open_files()) }
  @match_by(:moved, @open_files())
}

// Every file with released bytes that's still open is a copy.
fn Recognition.settle_copies(edit self) {
  claim every at, before in old @settled {
    if before is none and @ledger.has_released(@file(at).digest) {
      @settled[at] is some(:released_copy | :copy_of_other_version)
    } else {
      @settled[at] == before
    }
  }

  released = @ledger.released_digests()
  copies = @open_files().filter(at => released.has(@file(at).digest))
  if copies.is_empty() { return }

  matched = Set.of(@found.map((_, at) => @file(at).digest))
  for at in copies {
    @settle(at, if matched.has(@file(at).digest) { :released_copy } else { :copy_of_other_version })
  }
}
