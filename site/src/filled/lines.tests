const pots: List<Column> = [
  Column { name: "pot", source: :tier(0) },
  Column { name: "line", source: :factor(0) },
  Column { name: "height", source: :outcome, instruction: "a number" },
]

fn shown(text: Str) -> List<Text> {
  read_lines(text, pots).map(line => "{line.number}: {line.cells.join("|")}")
}

test "columns go by name, with commas or tabs and any line ending" {
  text = "\u{feff}\"height\",notes,pot,notes,line\n10,dry,1,,a\n 12 , ,2\u{a0},x, \"b\" \n"
  expect shown(text.replace(",", each(",", "\t")).replace("\n", each("\n", "\r\n", "\r")))
    == ["2: 1|a|10", "3: 2|b|12"]
}

test "empty lines are skipped but counted, and the header is line 1" {
  expect shown("\n,,\npot,line,height,notes\n\n1,a,10\n  \n,,,only a note\n2,b")
    == ["3: 1|a|10", "6: 2|b|"]
  expect shown("pot,line,height").is_empty()
}

test "an empty cell keeps its place between tabs" {
  expect shown("\tpot\theight\tline\nx\t1\t\t\"a\"\n\t2\t\t\n") == ["2: 1|a|", "3: 2||"]
}

test "a note may hold a comma, a quote or a line break" {
  expect shown("pot,notes,line,height\n1,\"dry,\nthen wet\",\"a, b\",10\n2,5\" pot,b,12")
    == ["2: 1|a, b|10", "3: 2|b|12"]
  expect shown(
    "pot\tnotes, if any\tline\theight\n1\t\"dry,\nwet\"\ta, b\t10\n2\t\"Big\" one\tb\t12"
  ) == ["2: 1|a, b|10", "3: 2|b|12"]
}

test "ditto marks that are pasted from a spreadsheet swallow no lines" {
  last = each("", "\"")
  expect shown("pot\tline\theight\tnotes\n1\ta\t10\t\"\n2\ta\t11\t\n3\tb\t12\t{last}\n")
    == ["2: 1|a|10", "3: 2|a|11", "4: 3|b|12"]
}

test "a column that's lacking or repeated is named" {
  expect shown("pot,Height,line,line\n1,2,a,a") fails Unreadable.columns(["height"], ["line"])
  expect shown("pot\theight\n1\t2") fails Unreadable.columns(["line"], [])
  expect shown(each("", "pot;line;height")) fails Unreadable.columns(["pot", "line", "height"], [])
}

test "a quote that isn't closed is refused at its line" {
  expect shown("pot,line,height\n\n1,a,\"10\n2,b,12") fails Unreadable.syntax(3, :unclosed_quote)
}

test "a comma in a number is noticed, and one in a note does no harm" {
  text =
    "pot,line,height,notes\n1,a,12,5,\n2,a,1,200.5,dry\n3,b,12,dry, wilted\n4,b,12,5\n5,b,12,,,"
  expect read_lines(text, pots).map(line => line.doubt)
    == [some(Doubt.split_number), :split_number, none, none, none]
}

test "any text is read or refused" (pieces: List<u8>) {
  words: List<Text> = ["pot", "line", "height", "1", ",", "\t", "\n", "\r", "\"", " ", "é"]
  start = each("", "pot,line,height\n", "pot\tline\theight\n")
  text = "{start}{pieces.map(piece => words[piece % words.size]).join("")}"
  for line in read_lines(text, pots) catch _ { return } {
    expect (line.number >= 2 or line.doubt == :swallowed_lines) and line.cells.size == 3
  }
}
