fn problem(text: Str) -> Text {
  _ = parse(text, 0) catch BadFile(bad) { return bad.message }
  "accepted"
}

test "regions come largest first and then by name, and a blank minimum is the usual one" {
  read = parse("region,population,minimum\nC,5,\nB,70,0\nA,5,3\n", 2)
  expect read.regions == [
    Region { name: "B", population: 70, minimum: 0 },
    Region { name: "A", population: 5, minimum: 3 },
    Region { name: "C", population: 5, minimum: 2 },
  ]
  expect read.population == 80 and read.reserved == 5
}

test "a spreadsheet's export is read" {
  text = "\u{feff} Population ;REGION\r\n 12 ;\"Åland; islands\"\r\n;\r\n\r\n"
  expect parse(text, 1).regions == [Region { name: "Åland; islands", population: 12, minimum: 1 }]
}

test "a population has to be plain digits, and in range" {
  cell = each("", "0", "-3", "1.500", "1,500", "1e6", "many", "1000000000001", "9".repeat(30))
  expect problem("region,population\nA,1\nB,\"{cell}\"")
    == "line 3: the population \"{cell}\" isn't a number from 1 to 1000000000000 in plain digits"
}

test "a minimum has to be plain digits, and in range" {
  cell = each("-1", "0.5", "1000001")
  expect problem("region,population,minimum\nA,1,{cell}")
    == "line 2: the minimum \"{cell}\" isn't a number from 0 to 1000000 in plain digits"
}

expect problem("region,population,minimum\nA,1000000000000,1000000") == "accepted"

expect problem("region,population\nA,1000000000000\nB,1")
  == "there are more than 1,000,000,000,000 people in all"

expect problem("") == "the first row has to name the columns region and population"
expect problem("A,1\nB,2") == "the first row has to name the columns region and population"

expect problem("region,population,min\nA,1,2")
  == `the column "min" isn't region, population or minimum`

expect problem("region,population\n") == "there are no regions"
expect problem("region,population\n ,4") == "line 2: the region has no name"
expect problem("region,population\nKent,4\nkent ,5") == "line 3: kent is listed twice"
expect problem("region,population\nA,1,500").starts_with("line 2: ")
expect problem("region,population\n\"A,1").starts_with("line 2: ")

test "any rows are read or refused without a panic" (rows: Text) {
  _ = problem("region,population,minimum\n{rows}")
}
