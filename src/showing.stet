// Chooses how many of a cohort's households are shown in each version.
import ./groups { Minimum }

// The households whose files are in one version. If any are shown in it, `needed` have to be.
pub data Share { households: Size, needed: Minimum }

// How many of a share's households are shown in their own files. The rest are left out.
pub data Portion { own: Size = 0 }

// Returns a portion for each share, in a safe way that shows the most households. `size` counts the
// missing ones too, and those who are left out have to be none or at least `least`.
pub fn choose(shares: [Share], size: Size, least: Minimum) -> List<Portion> {
  var possible = List<Size>()
  for at, share in shares {
    if share.households >= share.needed { possible.push(at) }
  }

  // A version that's dropped is enough to hide whoever else is left out.
  var best = List.filled(shares.size, Portion {})
  for dropped in 0..=possible.size {
    versions = possible.filter(at => possible.get(dropped) != at)
    way = show_in(versions, shares, size, least) else continue
    if shown(way) > shown(best) { best = way }
  }

  best
}

fn shown(way: [Portion]) -> Int { way.sum(portion => portion.own) }

// The best safe way that shows all of these versions and no others, if there is one.
fn show_in(versions: [Size], shares: [Share], size: Size, least: Minimum) -> List<Portion>? {
  var way = List.filled(shares.size, Portion {})
  for at in versions { way[at].own = shares[at].households }

  var cover = cover_needed(size - shown(way), least)
  for at in versions.sorted_by(version => -shares[version].households) {
    taken = min(cover, way[at].own - shares[at].needed)
    way[at].own -= taken
    cover -= taken
  }

  if cover == 0 { way } else { none }
}

// How many more households have to be left out, to hide the `absent` ones.
fn cover_needed(absent: Size, least: Minimum) -> Size {
  claim is_safe_part(absent + result, least)

  // Nobody is withheld in vain.
  claim every fewer in 0..result { not is_safe_part(absent + fewer, least) }

  if absent == 0 or absent >= least { 0 } else { least - absent }
}

spec fn is_safe_part(households: Int, least: Int) -> Bool { households == 0 or households >= least }
