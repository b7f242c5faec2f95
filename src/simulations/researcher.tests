// A researcher who keeps every release. The researcher sees only folders and bytes, and knows
// nothing of the ledger or its cohorts.
import ../plans { Plan }
import ../samples { Few }

// What the researcher has seen of one file's bytes.
pub data Trail {
  // The minimum that it was first released under.
  promise: Few,
  // How many households may have these bytes.
  owners: Int,
  // By the number of the release, a folder for each file that had them.
  folders: Map<Size, List<Text>> = Map(),
}

fn Trail.folders_in(self, release: Size) -> [Text] { @folders.get(release) else [] }

// How many of these bytes' owners may have been wherever `other` was, in every release.
fn Trail.companions_of(self, other: Trail, releases: Size) -> Int {
  if @owners == 1 { return Int(@folders == other.folders) }

  // Identical files can't be followed one by one.
  var most = @owners
  for release in 1..=releases {
    shown = @folders_in(release)
    most = min(most, match other.folders_in(release).first() {
      some(folder) => shown.count(each => each == folder)
      none => @owners - shown.size
    })
  }

  most
}

pub data Researcher { releases: Size = 0, trails: Map<Text, Trail> = Map() }

pub fn Researcher.study(edit self, plan: Plan, owners_of: fn(Str) -> Int) {
  @releases += 1
  var files = List<(Text, Text)>()
  for entry in plan.entries {
    if entry.fate is :released(folder) { files.push((entry.shown_digest(), "{folder}")) }
  }

  // Whoever they're from, new bytes get today's minimum.
  unseen = files.filter(file => not @trails.has(file.0))
  for _, together in unseen.group_by(file => file.1) { expect together.size >= plan.minimum }

  for (bytes, folder) in files {
    fresh = Trail { promise: Few(plan.minimum), owners: owners_of(bytes) }
    @trails.get_or_insert(bytes, fresh).folders.get_or_insert(@releases, []).push(folder)
  }
}

// Files that were always in the same folders are on the same side of every sum, difference and
// intersection.
pub fn Researcher.expect_no_small_group(self) {
  trails = @trails.values()
  for trail in trails {
    if trail.owners > 1 { continue }
    expect trails.sum(other => other.companions_of(trail, @releases)) >= trail.promise
  }
}
