// Sample data that several modules' tests share.
import ./places { Place }

pub fn place(path: Str) -> Place {
  if path.is_empty() { return Place { names: [] } }
  Place.parse(path) else panic("a test names a valid place")
}
