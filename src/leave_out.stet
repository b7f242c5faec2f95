// The list that `--leave-out` names, which has a questionnaire's path on each line.
import system
import ./census { Questionnaire }

// It counts from 1.
pub data UnknownLine { number: Int }

const byte_order_mark: [u8; 3] = [0xEF, 0xBB, 0xBF]

fn lines_of(list: [u8]) -> List<[u8]> { (list.strip_prefix(byte_order_mark) else list).lines() }

spec fn is_slip(line: [u8], questionnaires: [Questionnaire]) -> Bool {
  not line.is_empty() and every found in questionnaires { found.path != system.escaped_name(line) }
}

// Returns the listed paths. Like the scan's, they needn't be UTF-8.
pub fn parse(list: [u8], questionnaires: [Questionnaire]) -> Set<Text> {
  // No line is passed over, and nothing else is listed.
  claim if succeeds {
    every path: Text {
      result.has(path)
        == any line in lines_of(list) { not line.is_empty() and system.escaped_name(line) == path }
    }
  }

  // A list is refused just if it has a slip, and the first one is named.
  claim succeeds == every line in lines_of(list) { not is_slip(line, questionnaires) }
  claim if fails UnknownLine { number } {
    lines_of(list).find_where(line => is_slip(line, questionnaires)) == number - 1
  }

  known = Set.of(questionnaires.map(found => found.path))
  var listed = Set<Text>()
  for at, line in lines_of(list) {
    if line.is_empty() { continue }

    path = system.decode_file_name(line)
    if not known.has(path) { fail UnknownLine { number: at + 1 } }
    listed.add(path)
  }

  listed
}
