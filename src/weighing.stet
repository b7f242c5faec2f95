// A file's path and its bytes can point to different households, since a form may be renamed to
// another's name, and two may be corrected to the same answers. The household that was found more
// recently wins. If that doesn't settle it, neither clue is trusted.
part of ledgers

// Which of a file's two clues it may be matched by.
table Trust | allows_path: Bool | allows_bytes: Bool {
  both      | true              | true
  its_path  | true              | false
  its_bytes | false             | true
  neither   | false             | false
}

// Who was found more recently: the path's holder, or an owner whose bytes may have moved there.
type Later = holder | owner | tie

// This is for a file whose path has a holder, and whose bytes have an owner.
table trust_between(later: Later, holder_had_these_bytes: Bool, holder_needs_it: Bool) -> Trust {
  // The holder's form has been corrected in place, to bytes that another has had too.
  :holder | _     | _     => :its_path

  // The holder's own waiting correction is still there.
  :tie    | true  | _     => :its_path

  // It's that, or else the owner's equal correction has taken its name.
  :owner  | true  | _     => :neither

  // The owner's correction has taken the name of a household that was already gone.
  :owner  | false | _     => :its_bytes

  // The owner's correction has taken a name that the holder has left.
  :tie    | false | false => :its_bytes

  // Either the owner's correction was renamed over the holder's form, or that form was corrected to
  // the same answers just as the owner went.
  :tie    | false | true  => :neither
}

// `moved` is what `moved_digests` gives.
fn Recognition.trust_in(self, file: Questionnaire, moved: Map<Text, Size>) -> Trust {
  if @leads.doubts.has(file.path) { return :neither }

  holders = @leads.holders_of(file.path)
  if holders.is_empty() or not @leads.owners.has(file.digest) { return :both }

  trust_between(
    later_of(@latest(holders), moved.get(file.digest)),
    holder_had_these_bytes: holders.any(slot => @household(slot).has_withheld(file.digest)),
    holder_needs_it: holders.any(slot => @needs_a_file(slot)),
  )
}

// These are the releases that last found them. There's none for the owner if its file hasn't moved.
fn later_of(holder: Size, owner: Size?) -> Later {
  release = owner else return :holder
  if release < holder { :holder } else if release > holder { :owner } else { :tie }
}

// It's missing, and its own waiting correction hasn't turned up elsewhere.
fn Recognition.needs_a_file(self, slot: Slot) -> Bool {
  is_elsewhere = @household(slot).withheld_digest is some(own) and @leads.owners.has(own)
  not @found.has(slot) and not is_elsewhere
}

// The open files that may be matched by their paths, and those that may be by their bytes.
data Matchable { by_path: List<Size> = [], by_bytes: List<Size> = [] }

// Each match changes who is missing, and so what this gives.
fn Recognition.weigh(self) -> Matchable {
  var matchable = Matchable {}
  moved = @moved_digests()
  for at in @open_files() {
    file = @file(at)
    (trust, holders) = (@trust_in(file, moved), @leads.holders_of(file.path))
    if trust.allows_path and not holders.is_empty() and not is_shared_path(holders) {
      matchable.by_path.push(at)
    }

    if trust.allows_bytes and @leads.owners.has(file.digest) { matchable.by_bytes.push(at) }
  }

  matchable
}
