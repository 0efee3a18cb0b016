fn read(text: Str, missing_codes: [Text] = [], without: [Text] = []) -> Results {
  var reader = Reader(missing_codes, without)
  reader.read(text)
}

fn only_call(cell: Str, missing_codes: [Text] = []) -> Call {
  read("sample,m\nAda,{cell}\n", missing_codes).rows[0][0]
}

fn row(take calls: List<Call>) -> Row { Frozen.of(calls) }

fn mistake(text: Str, without: [Text] = []) -> Text {
  _ = read(text, without: without) catch e { return "{e.line}: {e.message}" }
  "none"
}

test "equal values get equal numbers" {
  expect read("Sample, m1, m2\nAda, A/G, 152/156\nBo, GA, 156 / 156\n") == Results {
    markers: ["m1", "m2"],
    samples: ["Ada", "Bo"],
    rows: [row([:pair(0, 1), :pair(2, 3)]), row([:pair(1, 0), :pair(3, 3)])],
  }
}

test "two values can have a slash, a bar or a colon between them, or be two letters" {
  expect only_call(each("A/G", "A|G", "A:G", "AG", "Aa", "0/1")) == :pair(0, 1)
}

test "a call is missing if it, or either value, has a code for that" {
  cell = each("", "-", "--", "?", "./.", "NA", "n/a", "NN", "#N/A", "A/-", "/G", "A?")
  expect only_call(cell) == :missing
  expect only_call(each("0", "0/0", "152/0"), ["0"]) == :missing
}

test "a spreadsheet's semicolons, tabs, byte-order mark and empty rows are accepted" {
  text = "\u{feff}sample,m1,m2\r\nAda,A|G,A|A\r\n,,\r\n".replace(",", each(",", ";", "\t"))
  expect read(text).rows == [row([:pair(0, 1), :pair(0, 0)])]
}

test "a cell needs exactly two values" {
  cell = each("A", "152", "12", "A1", "A/G/T", "AGT", "é")
  expect mistake("sample,m\nAda,{cell}\n")
    == "2: m should have two values, such as A/G, but has \"{cell}\""
}

test "a mistake in the marker file comes with its line" {
  expect mistake("") == "1: expected a header row"
  expect mistake("plant,m\n") == `1: expected the column "sample", and then one for each marker`
  expect mistake("sample,m,m\n") == "1: the marker m has two columns"
  expect mistake("sample,m\nAda,AA\n\nAda,AA\n") == "4: the sample Ada has two rows"
  expect mistake("sample,m\n,AA\n") == "2: a sample has no name"
  expect mistake("sample,m\n\"A\nda\",AA\n") == "2: a sample's name has a control character"
  expect mistake("sample,m\nAda,AA,AA\n") == "2: expected 2 cells, but found 3"
  expect mistake("sample,m\n\"Ada,AA\n") == "2: a quote isn't closed"
}

test "no-break spaces are trimmed like any others" {
  expect read("sample,m1,m2\nAda\u{a0},G/G\u{a0},G\u{a0}/\u{202f}G\n")
    == Results { markers: ["m1", "m2"], samples: ["Ada"], rows: [row([:pair(0, 0), :pair(0, 0)])] }
}

test "bars or semicolons in the markers' names aren't taken for the separator" {
  name = each("gi|12|ref", "rs1;rs2;rs3")
  expect read("sample,{name}\nAda,A/G\n").markers == [name]
}

test "a marker's name may have any punctuation but the file's separator" (picks: List<u8>) {
  separator = each(",", ";", "\t")
  marks = [",", ";", "|", ":", "/"].filter(mark => mark != separator)
  name = "m" + picks.map(pick => "{marks[Int(pick) % marks.size]}x").join("")
  opening = each("", "\u{feff}\r\n")
  expect read("{opening}sample{separator}{name}\nAda{separator}A|G\n").markers == [name]
}

test "half a call may be #N/A, though that has a slash of its own" {
  expect only_call("152/#N/A") == :missing
}

test "every code for a missing value can stand for either value, or both" {
  code = each("", "-", ".", "?", "N", "NA", "#N/A", "#n/a", "n:d")
  separator = each("/", "|", ":", " / ")
  (a, b) = each((code, "152"), ("152", code), (code, code))
  expect only_call("{a}{separator}{b}", ["n:d"]) == :missing
}

test "a marker that's left out is as good as absent, whatever its columns hold" {
  results = read("sample,m1,m2,m3,m4,m3\nAda,junk,A/G,1/2/3,G/G,\n", without: ["m3", " m1", "m3"])
  expect results == Results { ..read("sample,m2,m4\nAda,A/G,G/G\n"), left_out: ["m1", "m3"] }
}

test "only the file's markers can be left out, and not all of them" {
  name = each("m3", "M1", "sample", "")
  expect mistake("sample,m1,m2\n", [name]) == "1: there's no marker \"{name}\" to leave out"
  expect mistake("sample,m1,m2\n", ["m2", "m1"]) == "1: every marker is left out"
}
