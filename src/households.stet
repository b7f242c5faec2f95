// What the ledger keeps of a household, from the first release that shows it. A household can be in
// these special states, and in several at once:
//
// - It's *missing* from a release that takes no file for it.
// - It has *lost its path* if it's missing, and another household's file has been found there.
// - It's *waiting* if its file has bytes that have never been released.
// - It's *paired* if it was found by its district alone, and no version has been released since.
// - It *was listed* if the last release that found it had to keep it out.
//
// older_ledgers.stet says what's assumed where an earlier build didn't record these.
part of ledgers

pub data Household {
  // Where its questionnaire was last found, unless it has lost its path.
  path: Text,
  // One for each version of the questionnaire that has been released.
  digests: List<Text>,
  // That of its file, if it's waiting.
  withheld_digest: Text? = none,
  // Where its rivals were when it was last found. The first is the likeliest to be its correction.
  rival_paths: List<Text> = [],
  // Those of all the rivals that it has had, and of the versions that were withheld before the
  // last.
  rival_digests: List<Text> = [],
  // Read this through `may_be_paired`.
  is_paired: Bool? = none,
  // The number of the last release that found it.
  last_found: Size = 0,
  was_listed: Bool = false,
}

fn district_of(path: Str) -> Text { path.cut_last('/').0 }

// Where it was last found. It keeps this even if it loses its path.
fn Household.district(self) -> Text { district_of(@path) }

// Where its form and its rivals were last found.
fn Household.paths(self) -> List<Text> {
  claim every path: Text {
    result.has(path) == (@path == path or @rival_paths.has(path))
  }

  [@path] + @rival_paths
}

// The checksums of all the files that have been withheld for it.
fn Household.withheld(self) -> List<Text> {
  claim every digest: Text {
    result.has(digest) == (@withheld_digest == digest or @rival_digests.has(digest))
  }

  if @withheld_digest is some(digest) { @rival_digests + [digest] } else { @rival_digests }
}

// The rivals' checksums are sorted, and there may be many.
fn Household.has_withheld(self, digest: Str) -> Bool {
  @withheld_digest == digest
    or @rival_digests.get(@rival_digests.partition_point(other => other < digest)) == digest
}

// The file is where the household's form or a rival was, or has bytes that were withheld for it.
spec fn Household.knows(self, original: Questionnaire) -> Bool {
  @path == original.path
    or @rival_paths.has(original.path)
    or @withheld_digest == original.digest
    or @rival_digests.has(original.digest)
}

fn Household.was_last_found_by(self, release: Size) -> Bool { @last_found == release }

fn Household.was_missing_from(self, release: Size) -> Bool { @last_found < release }

fn Household.may_be_paired(self) -> Bool { @is_paired else @is_assumed_paired() }

// A lost path is saved as its district and a slash, so that no file is ever at it.
fn Household.lose_path(edit self) { @path = @district() + "/" }

fn Household.has_lost_path(self) -> Bool { @path.ends_with("/") }

// A missing household gives up the paths that others have now, or it would take their corrections.
fn Household.give_up(edit self, occupied: Set<Text>) {
  if occupied.has(@path) { @lose_path() }
  @rival_paths.retain(path => not occupied.has(path))
}

// Whether its form or one of its rivals is no longer where it was. `filed` has today's paths.
fn Household.has_a_file_fewer(self, filed: Set<Text>) -> Bool {
  @has_lost_path() or not @paths().all(path => filed.has(path))
}
