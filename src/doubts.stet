// A file is *in doubt* if it fits several households equally well, and it matters which. A wrong
// guess could give a pool away, or bring back a household that has withdrawn. So it's taken for
// none of them, and the ledger remembers it, so that it can't pass for a newcomer later.
part of ledgers

// A file that the last release found in doubt.
pub data Doubt {
  path: Text,
  // Those of all the versions that it has had while in doubt.
  digests: List<Text>,
}

// For each path whose file was in doubt, that doubt's position. A file stays in doubt while it
// keeps its path or its bytes, unless it's put at a household's path.
fn Ledger.doubted(self, forms: [Form]) -> Map<Text, Size> {
  var doubted = Map<Text, Size>()
  if @doubts.is_empty() { return doubted }

  var by_path = Map<Text, Size>(), by_digest = Map<Text, Size>()
  for at, doubt in @doubts {
    by_path[doubt.path] = at
    put_each(edit by_digest, doubt.digests, at)
  }

  held = Set.of(@slots().flat_map(slot => @household(slot).paths()))
  for form in forms {
    (path, digest) = (form.original.path, form.original.digest)
    if by_path.get(path) is some(at) {
      doubted[path] = at
    } else if by_digest.get(digest) is some(at) and not held.has(path) {
      doubted[path] = at
    }
  }

  doubted
}

// The checksums of the unpaired files that can't be newcomers. They were in doubt before, or their
// district still lacks a household.
fn Ledger.unpaired_digests(
  self,
  doubted: Map<Text, Size>,
  forms: [Form],
  standings: [Standing],
) -> Set<Text> {
  proved require standings.size == forms.size
  claim every at, form in forms {
    every slot: Slot {
      if standings[at] is :newcomer
          and @has_slot(slot)
          and not is_found(standings, slot)
          and district_of(@household(slot).path) == district_of(form.original.path) {
        result.has(form.original.digest)
      }
    }
  }

  lacking = Set.of(@missing(standings).map(slot => district_of(@household(slot).path)))
  var digests = Set<Text>()
  for at, form in forms {
    path = form.original.path
    if standings[at] is :newcomer and (doubted.has(path) or lacking.has(district_of(path))) {
      digests.add(form.original.digest)
    }
  }

  digests
}

// The doubts that a release of these forms leaves.
fn Ledger.doubts_after(self, forms: [Form], standings: [Standing]) -> List<Doubt> {
  proved require standings.size == forms.size

  doubted = @doubted(forms)
  var doubts = List<Doubt>()
  for at, form in forms {
    if standings[at] is not :in_doubt { continue }

    var doubt = Doubt { path: form.original.path, digests: [] }
    if doubted.get(doubt.path) is some(earlier) { doubt.digests = @doubts[earlier].digests }
    doubt.digests.push_unique(form.original.digest)
    doubts.push(doubt)
  }

  doubts.sorted_by(doubt => doubt.path[..])
}
