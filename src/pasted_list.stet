// Reads a list of graduates that was copied from a spreadsheet, or typed with commas.
import calls
import csv
import email { Email }
import unicode
import ./contacts { Contact }
import ./state { College, UserName }

const max_people = 1_000

pub data Line { number: Int, contact: Contact }

// Each line has a name, an email address and perhaps a college. A line of headings is skipped.
pub fn read(text: Str) -> List<Line> {
  var lines = List<Line>()
  for index, line in text.lines() {
    number = index + 1
    cells = split(number, line.trim_end())
    if cells.all(cell => cell.is_empty()) or (lines.is_empty() and is_heading(cells)) { continue }
    if lines.size == max_people {
      fail calls.invalid("Paste at most 1,000 graduates at a time.", field: "list")
    }

    lines.push(Line { number, contact: read_contact(number, cells) })
  }

  if lines.is_empty() {
    fail calls.invalid("Paste at least one graduate.", field: "list")
  }

  lines
}

// Each line is split by itself, since one list may have both typed lines and a spreadsheet's.
fn split(number: Int, line: Str) -> List<Text> {
  rows = csv.rows(line, if line.has('\t') { '\t' } else { ',' }) catch _ {
    fail refusal(number, "Check its quotation marks. Keep each graduate to one line.")
  }

  (rows.first() else []).map(cell => Text(unicode.trim(cell)))
}

fn is_heading(cells: [Text]) -> Bool {
  cells.get(1) is some(cell)
    and cell.lower_ascii().replace("-", "") is "email" | "email address" | "email id"
}

fn read_contact(number: Int, cells: [Text]) -> Contact {
  if not (2 <= cells.size <= 3) {
    fail refusal(number, "Give a name, an email address and perhaps a college, and nothing more.")
  }

  Contact {
    name: UserName.of(cells[0]) else fail refusal(number, "Give a name of up to 100 characters."),
    email: Email.read(cells[1]) else fail refusal(number, "That isn't an email address."),
    college: College.of(cells.get(2) else "")
      else fail refusal(number, "Keep the college to 120 characters."),
  }
}

pub fn refusal(line_number: Int, why: Str) -> calls.CallError {
  calls.invalid("Line {line_number}: {why} Nobody was added or moved.", field: "list")
}
