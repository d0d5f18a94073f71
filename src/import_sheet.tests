import json

const header: Str = "reference,series,agency,closure\n"

fn problem(text: Str) -> Text {
  _ = read(text) catch e { return "{e.status} {e.reason}" }
  "none"
}

test problem {
  "\u{feff}{header}a,A,\"Parks, north\",\r\n" => "none"
  "reference,agency,series\n"                 => "400 The first columns have to be reference, series and agency."
  "reference,series,agency,Closed on\n"       => "400 Each later column has to be a trigger, such as final_payment."
  "{header}a,A,W,\na,B,W,\n"                  => "400 Row 3 repeats an earlier row's reference."
  "{header}a,A,W ,\n"                         => "400 Row 2: the agency must have 1 to 200 characters, with no space at either end."
  "{header}a,A,W,2027-02-29\n"                => "400 Row 2: a date must be like 2027-01-31, in the years 1 to 8999."
  "{header}a,A,W,9999-12-31\n"                => "400 Row 2: a date must be like 2027-01-31, in the years 1 to 8999."
}

test "a sheet that's empty, ragged or has a column twice is refused" {
  text = each("", "{header}a,A\n", "{header}a,A,W,,\n", "reference,series,agency,x,x\n")
  expect problem(text).starts_with("400 ")
}

test "any bytes are read or refused" (bytes: List<u8>) {
  _ = read(concat([header, bytes])) catch e {
    expect e.status == 400
    return
  }
}

test "a cell sets a date, an empty one clears it, and other dates are kept" {
  sheet = read("reference,series,agency,closure,audit\na,A,W,2027-01-31,\n")
  before = json.decode<Dates>(`{"closure":"2001-01-01","audit":"2002-02-02","expiry":"2003-03-03"}`)
  after = json.decode<Dates>(`{"closure":"2027-01-31","expiry":"2003-03-03"}`)
  expect sheet.merge_dates(sheet.rows[0], before) == after

  full = Map.of(List.filled_by(max_triggers, i => i), i => (Trigger("t{i}"), before["audit"]))
  expect sheet.merge_dates(sheet.rows[0], full) fails error.Error { status: 400, .. }
}
