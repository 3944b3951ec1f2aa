import ./census_file

fn names_printed(cells: Str) -> List<Text> {
  read = census_file.parse("region,population\n{cells}", 0)
  (briefing_csv(read, :dhondt, 1) else panic("there are no minimums")).lines()[1..]
    .map(line => "{line.cut_text(",7,,").0}")
}

test "a name is quoted only where CSV needs it" {
  name = each("New York", "Åland; islands", "=1+1", "# 7", "O'Neill", "A\tB")
  expect names_printed("\"{name}\",7") == [name]
  quoted = each(`"A, B"`, `"The ""Isles"""`)
  expect names_printed("{quoted},7") == [quoted]
}

test "a name with a line break is still one cell" {
  read = census_file.parse("region,population\n\"A\nB\",7", 0)
  printed = briefing_csv(read, :dhondt, 1) else panic("there are no minimums")
  expect csv.rows(printed, ',')[1..] == [["A\nB", "7", "", "1", "no", "", "out of reach", "all"]]
}
