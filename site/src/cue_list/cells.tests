import ./lists { outline }

fn read(text: Str) -> List<Text> { outline(divide(text).rows) }

test "tabs divide the cells if row 1 has one, and otherwise commas do" {
  expect read("a\tb,c\nd,e\t\tf") == ["1: a|b,c", "2: d,e||f"]
  expect read("a,b\nc\td,e") == ["1: a|b", "2: c\td|e"]
  expect read("\"a\nb\"\tc\nd,e\tf") == ["1: a b|c", "2: d,e|f"]
  expect read("\ta\n\tb") == ["1: |a", "2: |b"]
}

test "blank rows are left out but counted, and a line break in a cell isn't counted" {
  ending = each("\n", "\r\n", "\r")
  lines = ["\u{feff}", "a,b", "", " , ", "\"c", "", "d\",e", "f", ""]
  expect read(lines.join(ending)) == ["2: a|b", "5: c  d|e", "6: f"]
  expect read(each("", " \n\t\n", ",,\n")) == []
}

test "spaces around a cell are dropped, whether it's quoted or not" {
  expect read("\u{feff}\"a\", b\u{a0}, \" c, d \" ,e") == ["1: a|b|c, d|e"]
}

test "a quotation mark is text if it's doubled within quotes, or in the middle of a cell" {
  expect read(`"The ""Hole""",12" Mix,Zoë's "Jam"`) == [`1: The "Hole"|12" Mix|Zoë's "Jam"`]
}

test "broken quoting costs only its own row" {
  expect read("a,b\n\"c,d\ne,f\n\"g\"h,i\n\"j,k\",l\n\"m\nn")
    == ["1: a|b", "2 is broken", "3: e|f", "4 is broken", "5: j,k|l", "6 is broken", "7: n"]
}

table Mark | text: Str {
  letter   | "é"
  quote    | "\""
  comma    | ","
  tab      | "\t"
  newline  | "\n"
  space    | " "
}

test "what a spreadsheet writes is read back" (grid: List<[List<Mark>; 2]>, has_tabs: Bool) {
  var writer = csv.Writer.for_programs(if has_tabs { '\t' } else { ',' })
  writer.write_row(["a", "b"])
  var expected: List<Text> = ["1: a|b"]
  for index, row in grid {
    cells = row.map(marks => marks.map(mark => mark.text).join(""))
    writer.write_row(cells)
    if cells.all(cell => cell.is_blank()) { continue }
    expected.push("{index + 2}: {cells.map(cell => cell.trim().replace("\n", " ")).join("|")}")
  }

  expect read(writer.take_text()) == expected
}
