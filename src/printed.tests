// Reads the printed text back, as a technician would, for the tests that check it.

pub data PrintedCoil { name: Text, slot_in: Int, slot_out: Int, direction: Text, turns: Int? }

pub fn number(word: Str) -> Int { word.to_int() else panic("expected a number") }

pub fn numbers_in(line: Str) -> List<Int> {
  line.bytes.split_where(byte => not byte.is_digit()).filter_map(digits => digits.to_int())
}

// A figure such as "0.902" or "1.11%", without its point.
pub fn digits(figure: Str) -> Int { number(figure.replace(".", "").trim_suffix("%")) }

// Returns the lines that follow the title of one of the report's paragraphs.
pub fn paragraph(report: Str, title: Str) -> List<Text> {
  [found] = report.split_text("\n\n").filter(text => text.starts_with(title))
    else panic("a paragraph is missing or repeated")
  found.lines()[1..].map(line => "{line}")
}

pub fn printed_coils(report: Str) -> List<PrintedCoil> {
  paragraph(report, "Coils")[1..].map(line => {
    words = line.words().list()
    [name, slot_in, slot_out, direction, ..] = words else panic("expected four columns")
    if words.size > 5 { panic("expected no column after the turns") }
    turns = words.get(4).map(word => number(word))
    PrintedCoil { name, slot_in: number(slot_in), slot_out: number(slot_out), direction, turns }
  })
}

// Returns the rows of the parallel groups, without the heading or any line below them.
pub fn printed_groups(report: Str) -> List<Text> {
  paragraph(report, "Parallel")[1..].filter(line => not line.starts_with("Ruled out"))
}

pub fn offered_paths(report: Str) -> List<Int> {
  var paths = printed_groups(report).map(row => numbers_in(row)[0])
  paths.dedup()
  paths
}

// Returns the coils of a group such as "A4-A6" or "A4".
pub fn group_coils(coils: [PrintedCoil], group: Str) -> List<PrintedCoil> {
  (first, last) = group.cut('-')
  start = coils.find_where(coil => coil.name == first) else panic("no such coil")
  end = coils.find_where(coil => coil.name == (last else first)) else panic("no such coil")
  copy coils[start..end + 1]
}
