fn summary(text: Str) -> Text {
  lines = read(text) catch refusal { return refusal.message }
  lines
    .map(it => "{it.number} {it.contact.name}|{it.contact.email}|{it.contact.college}")
    .join("; ")
}

test "cells may be split by tabs or commas, and headings and blank lines are skipped" {
  expect summary("Name\tE-mail\tCollege\r\nAsha\ta@x.in\tVIT, Vellore\r\n\t\t\r\nBala\tb@x.in\r\n")
    == "2 Asha|a@x.in|VIT, Vellore; 4 Bala|b@x.in|"
  expect summary("\n\"Rao, Asha\", a@gmail.com , VIT") == "2 Rao, Asha|a@gmail.com|VIT"
}

test "a mistake is named by its line" {
  expect summary("Asha,a@x.in\n\nBala,b.x.in")
    == "Line 3: That isn't an email address. Nobody was added or moved."
  expect summary("Asha").starts_with("Line 1: Give a name, an email address")
  expect summary(",a@x.in").starts_with("Line 1: Give a name of up to")
  expect summary("\"Asha,a@x.in").starts_with("Line 1: Check its quotation marks.")
  expect summary(" \n") == "Paste at least one graduate."
}

test "a first address that has lost its @ isn't taken for a heading" {
  expect summary("Asha,asha.gmail.com\nBala,b@x.in").starts_with("Line 1: That isn't an email")
}

test "a list has at most 1,000 people" {
  expect read("Asha,a@x.in\n".repeat(1_000)).size == 1_000
  expect summary("Asha,a@x.in\n".repeat(1_001)) == "Paste at most 1,000 graduates at a time."
}

test "ditto marks aren't taken for quotation marks round the next graduate" {
  expect summary("Asha,a@x.in,VIT\nBala,b@x.in,\"\nChitra,c@x.in,\"\nDev,d@x.in,NIT")
    .starts_with("Line 2: Check its quotation marks")
}

// The ways in which a cell may be written. The first two are sound.
table Quoting  | before: Str | after: Str {
  plain        | ""          | ""
  quoted       | "\""        | "\""
  left_open    | "\""        | ""
  never_opened | ""          | "\""
}

fn Quoting.around(self, cell: Str) -> Text { "{@before}{cell}{@after}" }

data Typed { name: Quoting, college: Quoting }

fn any_line() -> Typed {
  Typed { name: Quoting.all[each(0..4)], college: Quoting.all[each(0..4)] }
}

test "however it's quoted, a list is read with everyone as they were typed, or else refused" {
  typed = [any_line(), any_line()]
  (gap, ending) = (each(",", "\t"), each("\n", "\r\n"))
  var text = "", everyone = List<Text>()
  for i, line in typed {
    text.add("{line.name.around("Asha")}{gap}a{i}@x.in{gap}{line.college.around("VIT")}{ending}")
    everyone.push("{i + 1} Asha|a{i}@x.in|VIT")
  }

  if typed.all(it => it.name is :plain | :quoted and it.college is :plain | :quoted) {
    expect summary(text) == everyone.join("; ")
  } else {
    expect summary(text).ends_with("Nobody was added or moved.")
  }
}

table Tail | text: Str {
  bare     | ""
  tab      | "\t"
  space    | " "
  several  | " \t\t \t"
}

type Fault = no_address | stray_quote | too_many_cells

// One line of a list. A spreadsheet's cells have commas in them, and a line may be only its tail.
data Written {
  is_blank: Bool,
  has_tabs: Bool,
  has_college: Bool,
  is_quoted: Bool,
  tail: Tail,
  has_cr: Bool,
}

fn Written.cells(self) -> List<Text> {
  (name, college) = if @has_tabs or @is_quoted { ("Rao, A", "VIT, Vellore") } else { ("A", "VIT") }
  [name, "a@x.in", if @has_college { college } else { "" }]
}

fn Written.text(self, fault: Fault? = none) -> Text {
  var cells = @cells().filter(it => not it.is_empty())
  if fault is some(:no_address) { cells[1] = "nobody" }
  if fault is some(:too_many_cells) { cells += ["and", "more"] }
  if @is_quoted { cells = cells.map(it => Quoting.quoted.around(it)) }
  if fault is some(:stray_quote) { cells[0] += "\"" }
  body = if @is_blank and fault is none {
    ""
  } else {
    cells.join(if @has_tabs { "\t" } else { "," })
  }

  "{body}{@tail.text}{if @has_cr { "\r\n" } else { "\n" }}"
}

test "a sound line is read as it was written, whatever the other lines are like" (
  lines: [Written],
) {
  var everyone = List<Text>()
  for i, line in lines {
    if not line.is_blank { everyone.push("{i + 1} {line.cells().join("|")}") }
  }

  expect summary(lines.map(it => it.text()).join(""))
    == if everyone.is_empty() { "Paste at least one graduate." } else { everyone.join("; ") }
}

test "a refusal names the line at fault, whatever the other lines are like" (
  above: [Written],
  faulty: Written,
  fault: Fault,
  below: [Written],
) {
  text = above.map(it => it.text()) + [faulty.text(fault)] + below.map(it => it.text())
  why = match fault {
    :no_address => "That isn't an email address."
    :stray_quote => "Check its quotation marks."
    :too_many_cells => "Give a name, an email address and perhaps a college, and nothing more."
  }

  expect summary(text.join("")).starts_with("Line {above.size + 1}: {why}")
}
