// The ticket's words for a safe way, with nothing of how `choose` finds one.
fn is_allowed(way: [Portion], shares: [Share], size: Int, least: Int) -> Bool {
  for at, share in shares {
    if way[at].own > share.households or 0 < way[at].own < share.needed { return false }
  }

  left_out = size - way.sum(portion => portion.own)
  left_out == 0 or left_out >= least
}

fn all_ways(shares: [Share]) -> List<List<Portion>> {
  var ways = [List<Portion>()].list()
  for share in shares {
    var longer = List<List<Portion>>()
    for own in 0..=share.households { longer += ways.map(way => way + [Portion { own }]) }
    ways = longer
  }

  ways
}

fn rank(way: [Portion]) -> Int { way.sum(portion => portion.own) }

fn expect_best(shares: [Share], missing: Size, least: Minimum) {
  size = missing + shares.sum(share => share.households)
  if size < least { return }  // A cohort is never below its own smallest part.

  chosen = choose(shares, size, least)
  expect is_allowed(chosen, shares, size, least)
  allowed = all_ways(shares).filter(way => is_allowed(way, shares, size, least))
  expect allowed.map(way => rank(way)).max() == rank(chosen)
}

test "no safe way shows more households, in any small cohort" {
  (least, missing) = (each(1..=4), each(0..=4))
  for code in 0..6 * 6 * 6 {
    sizes = [code % 6, code / 6 % 6, code / 36]
    expect_best(sizes.map(households => Share { households, needed: least }), missing, least)
  }
}
