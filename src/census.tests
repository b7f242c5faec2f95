import file_details
import system { FakeDisk }
import ./samples { place }

with Fs, Disk, FileInfo, FileControl = FakeDisk.new()

fn scanned() -> Census { scan(io.Folder.open_to_read("census")) }

test "two files with the same bytes are two households" {
  for name in ["1", "2"] { Fs.files["census/N/A/a/{name}"] = "abc".bytes }
  digest = "ba7816bf8f01cfea414140de5dae2223b00361a396177a9cb410ff61f20015ad"
  expect scanned().questionnaires == [
    Questionnaire { path: "N/A/a/1", district: place("N/A/a"), digest },
    Questionnaire { path: "N/A/a/2", district: place("N/A/a"), digest },
  ]
}

test "whatever isn't a household's form is listed with its flaw" {
  for path in ["N/.trash/a/1", "N/A/a/1", "N/A/a/1~", "N/A/a/Thumbs.db", "N/A/a/old/1", "N/notes"] {
    Fs.files["census/{path}"] = "answers".bytes
  }

  Fs.files["census/N/A/a/blank"] = []
  file_details.make_hard_link("census/N/A/a/1", "census/N/A/a/again")
  file_details.make_symlink("a", "census/N/A/link")

  census = scanned()
  expect census.questionnaires.map(form => form.path) == ["N/A/a/1"]
  expect census.strays.map(stray => "{stray.path} {stray.flaw.name}") == [
    "N/.trash/a/1 clutter",
    "N/A/a/1~ clutter",
    "N/A/a/Thumbs.db clutter",
    "N/A/a/again hard_link",
    "N/A/a/blank empty",
    "N/A/a/old/1 misfiled",
    "N/A/link not_regular",
    "N/notes misfiled",
  ]
}

fn capitalized(name: Str, capitals: [Bool]) -> Text {
  var spelled = ""
  for at in 0..name.size {
    letter = name[at..at + 1]
    spelled += if capitals[at] { letter.upper_ascii() } else { letter }
  }

  spelled
}

fn expect_form_or_clutter(path: Str, is_form: Bool) {
  Fs.files["census/{path}"] = "answers".bytes
  census = scanned()
  expect census.questionnaires.size == Int(is_form)
  expect census.strays.count(stray => stray.flaw is :clutter) == Int(not is_form)
}

test "clutter is set aside however it's capitalized, and forms with similar names aren't" (
  capitals: [Bool; 11],
) {
  (name, is_form) = each(
    ("thumbs.db", false),
    ("desktop.ini", false),
    (".ds_store", false),
    ("form.txt~", false),
    ("~$form.docx", false),
    ("thumbs.txt", true),
    ("desktop.in", true),
    ("form~1.txt", true),
    ("~form.txt", true),
  )

  expect_form_or_clutter("N/A/a/{capitalized(name, capitals)}", is_form)
}

test "a backup's ending sets a file aside in any capitals, and never a place" (
  capitals: [Bool; 5],
) {
  ending = capitalized(each(".bak", ".tmp", ".old", ".orig"), capitals)
  (path, is_form) = each(
    ("N/A/a/1{ending}", false),
    ("N/A/a/1.txt{ending}", false),
    ("N/A/a/1{ending}.txt", true),
    ("N/A/a/1{ending}s", true),
    ("N/A/a/1 {ending[1..]}", true),
    ("N/A/a/{ending[1..]}", true),
    ("N{ending}/A/a/1", true),
    ("N/A{ending}/a/1", true),
    ("N/A/a{ending}/1", true),
  )
  expect_form_or_clutter(path, is_form)
}

test "an unreadable file or folder stops the scan" {
  Fs.files["census/N/A/a/1"] = "answers".bytes
  file_details.set_metadata(io.Folder.open_to_edit("census"), each("N/A", "N/A/a/1"), mode: 0)
  expect scanned() fails io.Error { reason: :denied, .. }
}

test "a file that changes after it's listed stops the scan" {
  Fs.files["census/N/A/a/1"] = "answers".bytes
  source = io.Folder.open_to_read("census")
  entries = source.walk(enter: _ => true)
  Fs.files["census/N/A/a/1"] = []
  expect classify(source, entries) fails io.Error { reason: :changed, .. }
}
