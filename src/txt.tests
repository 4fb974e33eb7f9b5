test "only quotes and backslashes are escaped" {
  expect strings(` Room #4,  "Old Hall" \ 7 ; (serial) \065`)
    == `" Room #4,  \"Old Hall\" \\ 7 ; (serial) \\065"`
}

test "a text is cut into strings of 255 characters, with the remainder last" {
  full = "\"{"a".repeat(255)}\""
  expect strings("a".repeat(255)) == full
  expect strings("a".repeat(256)) == "{full} \"a\""
  expect strings("a".repeat(510)) == "{full} {full}"
  expect strings("a".repeat(4000)) == "{full} ".repeat(15) + "\"{"a".repeat(175)}\""
}

test "an escape counts as one character, and is never cut in two" {
  (start, mark) = ("a".repeat(254), each(`"`, `\`))
  expect strings("{start}{mark}{mark}b") == "\"{start}\\{mark}\" \"\\{mark}b\""
}
