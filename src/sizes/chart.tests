fn outline(source: [u8]) -> Text {
  chart = Chart.parse(source)
  rows = chart.sizes.map(size => "{size.name}: {size.numbers.map(n => "{n}").join(" ")}")
  "{chart.columns.join(" ")}; {rows.join("; ")}"
}

test "a chart is read however a spreadsheet saves it" {
  mark = each("", "\u{feff}")
  newline = each("\n", "\r\n", "\r")
  text = each(
    "size,chest,ease\nS,86,-2\nAdult M,96.5,0",
    "\n \nsize , chest,\tease \n\n,,\n S ,86, -2\nAdult M,96.50,0\n \n",
    `"size", "chest" ,"ease"` + "\n" + `"S"," 86 ","-2"` + "\n" + `"Adult M",96.5,0` + "\n",
  )
  expect outline(mark + text.replace("\n", newline)) == "chest ease; S: 86 -2; Adult M: 96.5 0"
}

expect outline("size,chest\n" + `"34"", tall",86`) == `chest; 34", tall: 86`
expect outline("size\nS") == "; S: "

test "a mistake in a row names its line" {
  row = each("M", "M,", ",96", "M,96,", "M,96,2", "M,96 cm", "S,96", `M,"96`, `M,"9"6`, `M,"9,5"`)
  newline = each("\n", "\r\n")
  expect Chart.parse(["size,chest", "", "S,86", row, "L,106"].join(newline)) fails BadChart {
    line: 4,
    ..,
  }
}

test "a mistake in the first row names its line" {
  row = each("chest,hip", "size,chest,chest", "size,size", "size,,hip", `size,m['a'],"m[""a""]"`)
  expect Chart.parse("\n{row}\nS,1,2") fails BadChart { line: 2, .. }
}

expect Chart.parse(each("", "\u{feff}", "size,chest", "size,chest\n\n,\n")) fails BadChart {
  line: 1,
  ..,
}

expect Chart.parse(concat(["size,chest\nB", [0xe9], "b,40"])) fails BadChart { line: 2, .. }

test "any bytes are read or refused" (start: Bool, source: List<u8>) {
  _ = Chart.parse(concat([if start { "size,chest\n" } else { "" }, source])) catch e {
    expect e.line >= 1
  }
}
