import ./samples { nights_from }

const header = "reference,guest,check_in,check_out,commission\n"

fn refusal(file: Str, total: Money = 45) -> Text {
  _ = read(file, "EUR", total) catch e { return e.public_message() }
  "it was read"
}

test "a French spreadsheet's file is read, whatever its other columns" {
  file = "\u{feff}Guest;Check-in;Check out;Notes;Reference;Commission\r\nÉlise Roy ;2027-01-10;2027-01-13;x;77;45,50\r\n;;;;;\r\n;;;refund;;-5\r\n"
  expect read(file, "EUR", 40.5).lines == [
    Line {
      reference: "77",
      guest: "Élise Roy",
      span: nights_from("2027-01-10", 3),
      commission: 45.5,
    },
    Line { reference: "", guest: "", span: none, commission: -5 },
  ]
}

test "a file that's wrong is refused, with the place" {
  expect refusal(header + "1,Ann,2027-01-10,2027-01-13,45", 60)
    == "the lines add up to 45.00, not 60.00"
  expect refusal(header + "1,Ann,10/01/2027,13/01/2027,45")
    == "line 2 of the file needs dates such as 2027-01-31"
  expect refusal(header + "1,Ann,2027-01-13,2027-01-10,45")
    .starts_with("line 2 of the file must end")
  expect refusal(header + "1,Ann,2027-01-10").starts_with("line 2 of the file isn't valid CSV")
  expect refusal("currency," + header + "USD,1,Ann,,,45")
    == "line 2 of the file is in another currency"
  expect refusal(each("", "guest,commission\nAnn,45")).starts_with("the first row must name")
}

test "a file that isn't UTF-8 is refused, and so is a reference or a name that's too long" {
  expect read(concat([header, "1,", [0xC9], "lise,,,45"]), "EUR", 45) fails error.Error {
    status: 400,
    ..,
  }

  expect refusal(header + "1".repeat(64) + "," + "a".repeat(200) + ",,,45") == "it was read"
  expect refusal(header + each("1".repeat(65) + ",Ann", "1," + "a".repeat(201)) + ",,,45")
    == "line 2 of the file has a reference over 64 bytes, or a guest over 200"
}

test "a line that ends on the day that it begins has no night" {
  expect read(header + "1,Ann,2027-01-10,2027-01-10,45", "EUR", 45).lines[0].span is none
}

test "an amount is never rounded or guessed" {
  expect read_amount(each("1,500", "1.500", "1,500.00", "12.345", "", "45 EUR", "1000000.01"))
    is none
}

test "a statement's size is limited" {
  expect read(header + "1,Ann,2027-01-01,2027-01-06,0\n".repeat(2_000), "EUR", 0).lines.size
    == 2_000
  expect refusal(header + "1,Ann,,,0\n".repeat(2_001), 0).starts_with("a statement has at most")
  expect refusal(header + "1,Ann,2027-01-01,2027-01-07,0\n".repeat(1_667), 0)
    .starts_with("a statement has at most")
}

test "no file causes a panic" (rows: Text) { _ = refusal(header + rows) }
