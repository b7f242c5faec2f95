// Chooses how many of a cohort's households are shown in each version.
import ./groups { Minimum }

// The households whose files are in one version. If any are shown in it, `needed` have to be.
pub data Share {
  households: Size,
  needed: Minimum,
  // How many of them have a stand-in, and so may be shown in the newest version instead.
  replaceable: Size = 0,
}

// How many of a share's households are shown in their own files, and how many by stand-ins. The
// rest are left out.
pub data Portion { own: Size = 0, replaced: Size = 0 }

pub data Choice {
  shares: List<Share>,
  // The position of the newest version's share, which is there even if it's empty.
  newest: Size,
  // This counts the missing households too.
  size: Size,
  // Those who are left out have to be none, or at least this many.
  least: Minimum,
} where newest < shares.size

// Returns a portion for each share. Of the safe ways, it's one that shows the most households, and
// of those, one with the fewest stand-ins.
pub fn Choice.best_way(self) -> List<Portion> {
  var possible = List<Size>()
  for at, share in @shares {
    if share.households >= share.needed or at == @newest { possible.push(at) }
  }

  // One version that's dropped hides whoever else is left out, but it can take the stand-ins of two
  // to fill the newest. Of three that were dropped, some could be shown in the stand-ins' place.
  var best = List.filled(@shares.size, Portion {})
  for first in 0..=possible.size {
    for second in first..=possible.size {
      versions = possible.filter(at => possible.get(first) != at and possible.get(second) != at)
      way = @show_in(versions) else continue
      if rank(way) > rank(best) { best = way }
    }
  }

  best
}

fn shown(way: [Portion]) -> Int { way.sum(portion => portion.own + portion.replaced) }

fn rank(way: [Portion]) -> (Int, Int) { (shown(way), -way.sum(portion => portion.replaced)) }

// The best safe way that shows all of these versions and no others, if there is one.
fn Choice.show_in(self, versions: [Size]) -> List<Portion>? {
  var way = List.filled(@shares.size, Portion {})
  for at in versions { way[at].own = @shares[at].households }

  dropped = List.filled_by(@shares.size, at => at).filter(at => not versions.has(at))
  has_newest = versions.has(@newest)
  most = shown(way) + if has_newest { dropped.sum(at => @shares[at].replaceable) } else { 0 }
  total = most - cover_needed(@size - most, @least)

  // Stand-ins make up the total, and the newest version's own minimum. For that, they may have to
  // replace files that could have been shown.
  if has_newest {
    var wanted = max(max(total - shown(way), @shares[@newest].needed - way[@newest].own), 0)
    for at in dropped {
      way[at].replaced = min(wanted, @shares[at].replaceable)
      wanted -= way[at].replaced
    }

    for at in versions {
      way[at].replaced = min(min(wanted, @shares[at].replaceable), @spare(way, at))
      way[at].own -= way[at].replaced
      wanted -= way[at].replaced
    }

    if wanted > 0 { return none }
  }

  var cover = shown(way) - total
  for at in versions.sorted_by(version => -@shares[version].households) {
    taken = min(cover, @spare(way, at))
    way[at].own -= taken
    cover -= taken
  }

  if cover == 0 { way } else { none }
}

// How many of its own files a version can do without. The newest has none while it needs stand-ins.
fn Choice.spare(self, way: [Portion], at: Size) -> Size { max(way[at].own - @shares[at].needed, 0) }

// How many more households have to be left out, to hide the `absent` ones.
fn cover_needed(absent: Size, least: Minimum) -> Size {
  claim is_safe_part(absent + result, least)

  // Nobody is withheld in vain.
  claim every fewer in 0..result { not is_safe_part(absent + fewer, least) }

  if absent == 0 or absent >= least { 0 } else { least - absent }
}

spec fn is_safe_part(households: Int, least: Int) -> Bool { households == 0 or households >= least }
