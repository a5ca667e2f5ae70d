// The agency's statement for one month, and how it's read from a CSV file.
import csv
import error
import time { Date }
import unicode
import ./dates { Span }
import ./money { Currency, Money }

// These are enough for a full hotel of 300 rooms.
pub const max_lines = 2_000
pub const max_billed_nights = 10_000

// A negative amount is a credit.
pub type LineAmount = Money where -1_000_000 <= it <= 1_000_000

// A line bills one amount for all the nights of its span. It has no span if it isn't for nights,
// as with a fee. The reference and the guest may be empty.
pub data Line {
  reference: Text,
  guest: Text,
  span: Span?,
  commission: LineAmount,

  // The stays that the staff chose by hand. An empty list says that the line has none.
  chosen_stays: List<Text>? = none,

  // The nights that they chose with those stays, if the guess was wrong.
  chosen_span: Span? = none,
}
  where if chosen_span is some(chosen) {
    span is some(printed) and printed.covers(chosen)
  } else {
    true
  }

pub data Statement { currency: Currency, total: Money, lines: List<Line> }
  where lines.size <= max_lines and total == lines.sum(line => line.commission)

// With no stays, the line is linked automatically again.
// allow(slow-guard): adding up the lines again costs less than saving them.
pub fn Statement.choose(edit self, number: Int, take stays: List<Text>?, span: Span?) {
  if not (1 <= number <= @lines.size) { fail error.not_found("the statement has no such line") }
  line = @lines[number - 1]
  if span is some(chosen) {
    error.check(
      line.span is some(printed) and printed.covers(chosen),
      "the dates must lie within the line's own",
      code: "bad_dates",
    )
  }

  @lines[number - 1] = Line { ..line, chosen_stays: stays, chosen_span: span }
}

// `total` is the one that's printed on the statement, which shows whether the file is all there.
pub fn read(file: [u8], currency: Currency, total: Money) -> Statement {
  claim if succeeds { result.total == total }

  text =
    file.utf8() else fail error.bad_request("the file must be saved as UTF-8", code: "bad_file")
  lines = read_lines(text, currency) catch csv.ParseError(e) {
    fail error.bad_request("line {e.line} of the file isn't valid CSV ({e.kind})", code: "bad_file")
  }

  if lines.size > max_lines or lines.sum(line => line.span?.size() else 0) > max_billed_nights {
    fail error.new(
      413,
      "a statement has at most {max_lines} lines and {max_billed_nights} nights",
      code: "too_large",
    )
  }

  sum = lines.sum(line => line.commission)
  if sum != total {
    fail error.new(422, "the lines add up to {sum}, not {total}", code: "wrong_total")
  }

  Statement { currency, total, lines }
}

// Stops at the first line over the limit.
fn read_lines(text: Str, currency: Currency) -> List<Line> {
  var reader = csv.named_reader(text, csv.guess_separator(text), max_cells: 1_000)
  reader.rename_columns(name => name.trim().lower_ascii().replace(" ", "_").replace("-", "_"))
  error.check(
    ["reference", "guest", "check_in", "check_out", "commission"].all(
      name => reader.names.has(name)
    ),
    "the first row must name the columns reference, guest, check_in, check_out and commission",
    code: "bad_file",
  )

  var lines = List<Line>()
  while lines.size <= max_lines and reader.next() {
    if not reader.row.all(it => it.is_blank()) { lines.push(read_line(reader, currency)) }
  }

  lines
}

fn cell(reader: csv.Reader, column: Str) -> Text { unicode.trim(reader.get(column) else "") }

fn bad_line(reader: csv.Reader, problem: error.Sentence) -> error.Error {
  error.bad_request("line {reader.line} of the file {problem}", code: "bad_file")
}

fn read_line(reader: csv.Reader, currency: Currency) -> Line {
  (reference, guest) = (cell(reader, "reference"), cell(reader, "guest"))
  if reference.size > 64 or guest.size > 200 {
    fail bad_line(reader, "has a reference over 64 bytes, or a guest over 200")
  }

  named = cell(reader, "currency").upper_ascii()
  if not named.is_empty() and named != currency { fail bad_line(reader, "is in another currency") }

  commission = read_amount(cell(reader, "commission"))
    else fail bad_line(reader, "needs a commission such as 45.00, of at most 1000000")
  Line { reference, guest, span: read_span(reader), commission }
}

fn read_span(reader: csv.Reader) -> Span? {
  (check_in, check_out) = (cell(reader, "check_in"), cell(reader, "check_out"))
  if check_in.is_empty() and check_out.is_empty() { return none }
  (some(arrival), some(departure)) = (Date.read(check_in), Date.read(check_out))
    else fail bad_line(reader, "needs dates such as 2027-01-31")
  if arrival == departure { return none }
  dates.span(arrival, departure) catch _ {
    fail bad_line(reader, "must end at most {dates.max_nights} days after it begins")
  }
}

// The decimal mark may be a comma, so 1,500 is refused: it might mean 1500 or 1.50.
fn read_amount(text: Str) -> LineAmount? {
  plain = text.replace(",", ".")
  if plain.cut('.').1 is some(cents) and cents.size > 2 { return none }
  LineAmount.of(try Money.read(plain))
}
