// A slow model, from the rule's words: it tries every number of files and stand-ins.
fn Choice.allows(self, way: [Portion]) -> Bool {
  stand_ins = way.sum(portion => portion.replaced)
  for at, share in @shares {
    (own, replaced) = (way[at].own, way[at].replaced)
    if own + replaced > share.households or replaced > share.replaceable { return false }
    in_version = if at == @newest { own + stand_ins } else { own }
    if 0 < in_version < share.needed { return false }
  }

  left_out = @size - way.sum(portion => portion.own) - stand_ins
  left_out == 0 or left_out >= @least
}

// Households, and then stand-ins, which count against a way.
fn score(way: [Portion]) -> (Int, Int) {
  stand_ins = way.sum(portion => portion.replaced)
  (way.sum(portion => portion.own) + stand_ins, -stand_ins)
}

// The best score of the allowed ways that begin with `way`.
fn Choice.best_score(self, edit way: List<Portion>) -> (Int, Int) {
  share = @shares.get(way.size) else return if @allows(way) { score(way) } else { (-1, 0) }
  var best = (-1, 0)
  for own in 0..=share.households {
    if way.size != @newest and 0 < own < share.needed { continue }
    for replaced in 0..=min(share.replaceable, share.households - own) {
      way.push(Portion { own, replaced })
      later = @best_score(edit way)
      if later > best { best = later }
      _ = way.pop()
    }
  }

  best
}

fn expect_best(shares: [Share], newest: Size, missing: Size, least: Minimum) {
  size = missing + shares.sum(share => share.households)
  if size < least { return }  // A cohort is never below its own smallest part.

  choice = Choice { shares, newest, size, least }
  var way = List<Portion>()
  expect choice.allows(choice.best_way())
  expect score(choice.best_way()) == choice.best_score(edit way)
}

test "no safe way shows more households, in any small cohort" {
  (least, missing) = (each(1..=4), each(0..=4))
  for code in 0..6 * 6 * 6 {
    sizes = [code % 6, code / 6 % 6, code / 36]
    expect_best(sizes.map(households => Share { households, needed: least }), 0, missing, least)
  }
}

test "no safe way is better, in any small cohort with stand-ins for two versions" {
  (least, missing) = (each(1..=5), each(0..=5))
  var changed = List<Share>()
  for households in 0..=least + 1 {
    for replaceable in 0..=households {
      changed.push(Share { households, needed: least, replaceable })
    }
  }

  for households in 0..=least + 1 {
    for one in changed {
      for other in changed {
        expect_best([one, Share { households, needed: least }, other], 1, missing, least)
      }
    }
  }
}

type UpToSix = Int where 0 <= it <= 6

test "no safe way is better, however many versions are large enough" (
  least: UpToSix,
  versions: [(Bool, UpToSix); 4],
  unchanged: UpToSix,
  missing: UpToSix,
) {
  needed = least + 1
  shares = versions.map(((has_spare, replaceable)) => Share {
    households: needed + Int(has_spare),
    needed,
    replaceable: min(replaceable, needed),
  })

  expect_best(shares + [Share { households: unchanged, needed }], 4, missing, needed)
}
