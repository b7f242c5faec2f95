// What a release will hold.
import ./groups { Decision, Minimum }
import ./places { Place }
import ./previous { EarlierFile }
import ./renaming { Form }

// A group's folder in the release: a district's own, or a pool's, inside the place that its
// districts share.
pub data Destination { home: Place, pool: Text? }

pub Destination is Shown {
  fn text(self) -> Text {
    if @pool is some(name) { @home.path_of(name) } else { "{@home}" }
  }
}

// What the paths of its files begin with.
pub fn Destination.prefix(self) -> Text {
  claim result == @spelling()

  "{self}/"
}

// A folder's path has its home's names and its pool's, and no others.
pub spec fn Destination.spelling(self) -> [u8] {
  names = if @pool is some(name) { @home.names + [name] } else { @home.names }
  names.join("/") + "/"
}

pub table Reason        | text: Str {
  too_few               | "there are too few households that it may be pooled with"
  subtraction           | "comparing releases would reveal a small group"
  copy_of_other_version | "another version of the same questionnaire is in the tree"
  released_copy         | "it's a copy of a questionnaire that's already been released"
  rival                 | "it may be a correction or a copy from a household that's already counted"
  in_doubt              | "it's in doubt, since the files don't settle which missing household it's from"
  replaced              | "it has to wait, and its household's newest released version stands in for it"
  listed                | "it's on the --leave-out list"
  barred                | "it may have the answers of a household that asked to be left out"
}

pub type Fate = released(Destination) | withheld(Reason)

pub data Entry {
  form: Form,
  fate: Fate,
  is_newcomer: Bool = false,
  // If it's withheld as a rival, the path of the form that was taken for its household.
  rival_of: Text? = none,
  // What's released in its place. The fate is then its household's, and the form itself is
  // withheld.
  stand_in: Frozen<EarlierFile>? = none,
}

// The checksum of the bytes that researchers get, if it's released.
pub fn Entry.shown_digest(self) -> Str {
  if @stand_in is some(file) { file.digest } else { @form.original.digest }
}

// Why the form itself isn't in the release, if it isn't.
pub fn Entry.withheld_for(self) -> Reason? {
  if @fate is :withheld(reason) { reason } else if @stand_in is none { none } else { :replaced }
}

// Relative to the top of the release. A withheld form has none.
pub fn Entry.released_path(self) -> Text? {
  claim match @fate {
    :released(folder) => result is some(path) and path == folder.spelling() + @form.fresh_name
    :withheld(_) => result is none
  }

  :released(folder) = @fate else return none
  folder.prefix() + @form.fresh_name
}

pub data Plan {
  minimum: Minimum,
  entries: List<Entry>,
  decisions: List<Decision>,
  // The paths on the run's --leave-out lists.
  listed: Set<Text> = Set(),
  // The files in the earlier releases' folders that were never released.
  ignored_files: Size = 0,
  // The households that are left out, and would be allowed a stand-in that those folders don't
  // have.
  lacking_stand_ins: Size = 0,
}

pub fn Plan.forms(self) -> List<Form> { @entries.map(entry => entry.form) }
