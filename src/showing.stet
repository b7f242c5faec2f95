// Chooses how many of a cohort's households are shown in each version.
import ./groups { Minimum }

// The households whose files are in one version. If any are shown in it, `needed` have to be.
pub data Share {
  households: Size,
  needed: Minimum,
  // How many of them have a stand-in, and so may be shown in the newest version instead.
  replaceable: Size = 0,
} where replaceable <= households

// How many of a share's households are shown in their own files, and how many by stand-ins. The
// rest are left out.
pub data Portion { own: Size = 0, replaced: Size = 0 }

pub data Choice {
  shares: List<Share>,
  // The position of the newest version's share, which is there even if it's empty.
  newest: Size,
  // This counts the missing households too.
  size: Size,
  // Those who are left out have to be none, or at least this many.
  least: Minimum,
} where newest < shares.size and least <= size

// Returns a portion for each share. Of the safe ways, it's one that shows the most households, and
// of those, one with the fewest stand-ins.
pub fn Choice.best_way(self) -> List<Portion> {
  claim @is_safe(result)

  var possible = List<Size>()
  for at, share in @shares {
    if share.households >= share.needed or at == @newest { possible.push(at) }
  }

  // One version that's dropped hides whoever else is left out, but it can take the stand-ins of two
  // to fill the newest. Of three that were dropped, some could be shown in the stand-ins' place.
  var best = List.filled(@shares.size, Portion {})
  for first in 0..=possible.size {
    for second in first..=possible.size {
      versions = possible.filter(at => possible.get(first) != at and possible.get(second) != at)
      way = @show_in(versions) else continue
      if rank(way) > rank(best) { best = way }
    }
  }

  best
}

fn shown(way: [Portion]) -> Int { way.sum(portion => portion.own + portion.replaced) }

fn rank(way: [Portion]) -> (Int, Int) { (shown(way), -way.sum(portion => portion.replaced)) }

// The best safe way that shows all of these versions and no others, if there is one.
fn Choice.show_in(self, versions: [Size]) -> List<Portion>? {
  proved require every at in versions {
    @shares.get(at) is some(share) and (share.households >= share.needed or at == @newest)
  }

  claim if result is some(way) { @is_safe(way) }

  var way = List.filled_by(@shares.size, at => Portion {
    own: if versions.has(at) { @shares[at].households } else { 0 },
  })

  if versions.has(@newest) and not @add_stand_ins(edit way, versions) { return none }

  var cover = cover_needed(@size - shown(way), @least)
  for at in versions.sorted_by(version => -@shares[version].households) {
    invariant @has_safe_versions(way)
    invariant is_safe_part(@left_out(way) + cover, @least)

    taken = min(cover, @spare(way, at))
    way[at].own -= taken
    cover -= taken
  }

  if cover == 0 { way } else { none }
}

// Adds the stand-ins that wouldn't just be withheld as cover, or more if the newest version needs
// them to reach its minimum. Returns false if there aren't enough for that.
fn Choice.add_stand_ins(self, edit way: List<Portion>, versions: [Size]) -> Bool {
  proved require @fits(way), @has_safe_other_versions(way)
  proved require every portion in way { portion.replaced == 0 }
  proved require every at in versions { at < way.size }
  proved require every at, portion in way { versions.has(at) or portion.own == 0 }
  claim if result { @has_safe_versions(way) }

  dropped = List.filled_by(@shares.size, at => at).filter(at => not versions.has(at))
  most = shown(way) + dropped.sum(at => @shares[at].replaceable)
  total = most - cover_needed(@size - most, @least)
  var wanted = max(max(total - shown(way), @shares[@newest].needed - way[@newest].own), 0)

  for at in dropped {
    invariant @fits(way) and @has_safe_other_versions(way)

    // Once no more are wanted, the newest version has reached its minimum.
    invariant way[@newest].own + stand_ins_in(way) + wanted >= @shares[@newest].needed

    added = min(wanted, @shares[at].replaceable - way[at].replaced)
    way[at].replaced += added
    wanted -= added
  }

  // Files that could have been shown themselves are the last to be replaced.
  for at in versions {
    invariant @fits(way) and @has_safe_other_versions(way)
    invariant way[@newest].own + stand_ins_in(way) + wanted >= @shares[@newest].needed

    if at == @newest { continue }

    added = min(min(wanted, @shares[at].replaceable - way[at].replaced), @spare(way, at))
    way[at] = Portion { own: way[at].own - added, replaced: way[at].replaced + added }
    wanted -= added
  }

  wanted == 0
}

// How many of its own files a version can do without. The newest has none while it needs stand-ins.
fn Choice.spare(self, way: [Portion], at: Size) -> Size { max(way[at].own - @shares[at].needed, 0) }

// How many more households have to be left out, to hide the `absent` ones.
fn cover_needed(absent: Size, least: Minimum) -> Size {
  claim is_safe_part(absent + result, least)

  // Nobody is withheld in vain.
  claim every fewer in 0..result { not is_safe_part(absent + fewer, least) }

  if absent == 0 or absent >= least { 0 } else { least - absent }
}

// Each version's share, and the share that's left out, is empty or large enough.
spec fn Choice.is_safe(self, way: [Portion]) -> Bool {
  @has_safe_versions(way) and is_safe_part(@left_out(way), @least)
}

spec fn Choice.left_out(self, way: [Portion]) -> Int {
  @size - way.sum(portion => portion.own + portion.replaced)
}

spec fn Choice.has_safe_versions(self, way: [Portion]) -> Bool {
  @fits(way)
    and @has_safe_other_versions(way)
    and is_safe_part(way[@newest].own + stand_ins_in(way), @shares[@newest].needed)
}

spec fn Choice.has_safe_other_versions(self, way: [Portion]) -> Bool {
  way.size == @shares.size
    and every at, share in @shares { at == @newest or is_safe_part(way[at].own, share.needed) }
}

// Nobody is shown twice, or by a stand-in that they lack.
spec fn Choice.fits(self, way: [Portion]) -> Bool {
  way.size == @shares.size and every at, share in @shares {
    way[at].own + way[at].replaced <= share.households and way[at].replaced <= share.replaceable
  }
}

spec fn stand_ins_in(way: [Portion]) -> Int { way.sum(portion => portion.replaced) }

spec fn is_safe_part(households: Int, least: Int) -> Bool { households == 0 or households >= least }
