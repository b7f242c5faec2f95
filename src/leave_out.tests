import ./samples { filed }

fn listed_in(list: [u8]) -> List<Text> {
  parse(list, filed("Q/C/c", 1, 3).map(form => form.original)).keys()
}

expect listed_in(each("", "\n", "\r\n\r\n", "\u{FEFF}")).is_empty()

test "empty and repeated lines, Windows line endings and a byte order mark are allowed" {
  (start, ending) = (each("", "\u{FEFF}"), each("\n", "\r\n"))
  list = start + ["Q/C/c/1", "", "Q/C/c/1", "Q/C/c/3"].join(ending) + each("", ending)
  expect listed_in(list) == ["Q/C/c/1", "Q/C/c/3"]
}

test "the first line that isn't exactly a questionnaire's path is refused" {
  slip = each(
    "Q/C/c/4",
    "q/c/c/2",
    "./Q/C/c/2",
    "/Q/C/c/2",
    "Q/C//c/2",
    `Q\C\c\2`,
    "Q/C/c",
    "Q/C/c/2 ",
    " ",
    "\u{FEFF}Q/C/c/2",
    "Q/C/c/2\rQ/C/c/3",
    "Q/C/c/2\r\r",
  )
  expect listed_in("Q/C/c/1\n\n{slip}\nanother slip\n") fails UnknownLine { number: 3 }
}

test "a path that isn't UTF-8 is listed by its bytes" {
  latin = concat(["Qu", [0xE9], "bec/C/c"])
  odd = filed(system.decode_file_name(latin), 1, 1)[0].original
  expect parse(concat([latin, "/1\n"]), [odd]).keys() == [odd.path]
  expect parse("Québec/C/c/1\n", [odd]) fails UnknownLine { number: 1 }
}
