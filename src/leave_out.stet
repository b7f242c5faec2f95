// The list that `--leave-out` names, which has a questionnaire's path on each line.
import system
import ./census { Questionnaire }

// It counts from 1.
pub data UnknownLine { number: Int }

const byte_order_mark: [u8; 3] = [0xEF, 0xBB, 0xBF]

fn lines_of(list: [u8]) -> List<[u8]> { (list.strip_prefix(byte_order_mark) else list).lines() }

// Returns the listed paths. Like the scan's, they needn't be UTF-8.
pub fn parse(list: [u8], questionnaires: [Questionnaire]) -> Set<Text> {
  known = Set.of(questionnaires.map(found => found.path))
  var listed = Set<Text>()
  for at, line in lines_of(list) {
    if line.is_empty() { continue }

    path = system.decode_file_name(line)
    if not known.has(path) { fail UnknownLine { number: at + 1 } }
    listed.add(path)
  }

  listed
}
