import keys
import server/scenarios
import ./scene {
  TestFile, add_file, add_series, admin, closed, schedule_of, test_keys, total, with_server,
}

with scenarios
with Keys, keys.KeyChecks = test_keys()

test "each series has a line, in which every file has one place" {
  with_server(() => {
    series_id = add_series("B", schedule_of(1))
    _ = add_series("A", schedule_of(1))
    for day in ["2001-01-01", "2027-02-28", "2027-03-31", "2027-04-30", "2027-05-01"] {
      _ = add_file(TestFile { reference: day, series_id, dates: closed(day) })
    }

    _ = add_file(TestFile { reference: "open", series_id })
    _ = scene.hold_file(add_file(TestFile {
      reference: "held",
      series_id,
      dates: closed("2027-03-01"),
    }))

    reply = admin().get("/forecast?months=3")
    expect reply.json_at("months") == `["2027-03","2027-04","2027-05"]`
    expect reply.text_at("lines.0.series.code") == "A" and reply.int_at("lines.0.files") == 0
    expect reply.json_at("lines.1")
      == `{"series":{"id":1,"code":"B","title":"Papers"},`
        + `"due":[2,1,1],"held":1,"beyond_horizon":2,"files":7,"overdue":1,"awaiting_trigger":1}`
    expect total() == "[2,1,1] 1 2 7"
  })
}

test "the horizon is three years, unless another is asked for" {
  with_server(() => {
    expect admin().get("/forecast").int_at("months.size") == 36
    expect admin().get("/forecast?months=").status() == 200
    expect admin().get("/forecast?months=600").text_at("months.599") == "2077-02"
    for months in [0, 601] {
      expect admin().get("/forecast?months={months}").status() == 400
    }
  })
}

test "any parameters that are left blank are as good as left out" {
  with_server(() => {
    scene.fill_archive()
    var query = ""
    for name in ["months", "series", "agency", "trigger", "filter", "saved_filter", "action"] {
      if each(false, true) { query.add("{name}=&") }
    }

    for path in ["/forecast", "/forecast.csv"] {
      expect admin().get("{path}?{query}").body == admin().get(path).body
    }
  })
}

test "the forecast begins with this month in the archive's time zone" {
  scene.with_settings(["TZ=HST10"], () => {
    expect admin().get("/forecast").text_at("months.0") == "2027-02"
    scenarios.wait(1h)
    expect admin().get("/forecast").text_at("months.0") == "2027-03"
  })
}

test "filters pick files by agency, series and the trigger that governs them" {
  with_server(() => {
    (a, b) = (add_series("A", schedule_of(1)), add_series("B", schedule_of(2)))
    _ = add_series("Empty", schedule_of(1))
    dates = closed("2027-02-01")
    _ = add_file(TestFile { reference: "1", series_id: a, dates })
    _ = add_file(TestFile { reference: "2", series_id: a, dates, agency: "Roads" })
    _ = add_file(TestFile { reference: "3", series_id: b, dates })
    _ = add_file(TestFile { reference: "4", series_id: b })
    _ = scene.revise(b, schedule_of(2, "final_payment"), "2027-03-01")

    expect total("agency=&series=&trigger=&filter=") == total()
    expect total("agency=Water") == "[1,1,0] 0 1 3"
    expect total("agency=Water&agency=Roads&series=A") == "[2,0,0] 0 0 2"
    expect total("trigger=final_payment") == "[0,0,0] 0 1 1"
    filter = `series = "B" or agency = "Roads"`.percent_encode()
    expect total("trigger=closure&filter={filter}") == "[1,1,0] 0 0 2"

    expect admin().get("/forecast?agency=Roads").int_at("lines.size") == 1
    expect admin().get("/forecast?series=Empty").int_at("lines.size") == 1
    expect admin().get("/forecast?filter=title%3D'x'").status() == 400
  })
}

test "an action picks files by the schedule that governs each, whether or not they're due" {
  with_server(() => {
    series_id = add_series("A", schedule_of(1, action: "destroy"))
    _ = add_series("Empty", schedule_of(1))
    _ = add_file(TestFile { reference: "spared", series_id, dates: closed("2027-02-01") })
    _ = add_file(TestFile { reference: "revised", series_id, dates: closed("2027-03-01") })
    _ = add_file(TestFile { reference: "open", series_id })
    _ = scene.hold_file(add_file(TestFile { reference: "held", series_id }))
    _ = scene.revise(series_id, schedule_of(1), "2027-03-01")

    expect total("action=destroy") == "[1,0,0] 0 0 1"
    expect total("action=review") == "[0,1,0] 1 1 3"
    expect [1, 2].map(id => admin().get("/files/{id}").text_at("action")) == ["destroy", "review"]
    expect admin().get("/forecast?action=review").int_at("lines.size") == 1
    for path in ["/forecast", "/forecast.csv"] {
      expect admin().get("{path}?action=burn").status() == 400
      expect admin().get("{path}?action=review&action=destroy").status() == 400
    }
  })
}

test "the spreadsheet has the filtered forecast, and no cell that could run as a formula" {
  with_server(() => {
    (a, b) = (add_series("=1+1", schedule_of(1)), add_series("007", schedule_of(2)))
    for n in 0..3 {
      _ = add_file(TestFile { reference: "open {n}", series_id: a })
    }

    _ = add_file(TestFile { reference: "late", series_id: a, dates: closed("2001-01-01") })
    _ = add_file(TestFile { reference: "far", series_id: a, dates: closed("2090-01-01") })
    _ = add_file(TestFile { reference: "april", series_id: b, dates: closed("2027-02-01") })
    _ = add_file(TestFile { reference: "other", series_id: b, agency: "Roads" })
    for n in 0..2 {
      _ = scene.hold_file(add_file(TestFile { reference: "held {n}", series_id: b }))
    }

    reply = admin().get("/forecast.csv?months=2&agency=Water")
    expect reply.header("content-type") == sheets.content_type
    expect reply.header("content-disposition").contains("forecast.csv")
    expect reply.body.starts_with("\u{feff}")
    expect csv.rows(reply.body, ',').map(cells => cells.join(",")) == [
      "Series,Title,2027-03,2027-04,Held,Beyond horizon,Files,"
        + "Overdue (in first month),Awaiting trigger (in beyond horizon)",
      "'007,Papers,0,1,2,0,3,0,0",
      "'=1+1,Papers,1,0,0,4,5,1,3",
      ",Total,1,1,2,4,8,1,3",
    ]
  })
}

test "the spreadsheet marks a code that looks like a number, and not one with letters" {
  with_server(() => {
    for code in ["1100-01", "GS-1", "MAR12"] { _ = add_series(code, schedule_of(1)) }
    rows = csv.rows(admin().get("/forecast.csv").body, ',')
    expect rows[1..4].map(cells => copy cells[0]) == ["'1100-01", "GS-1", "MAR12"]
  })
}

test "the earliest and the latest dates are counted, and come back from stored counts" {
  with_server(() => {
    (short, long) = (add_series("A", schedule_of(0)), add_series("B", schedule_of(500 * 12 + 11)))
    for series_id in [short, long] {
      for day in ["0001-01-01", "0999-12-31", "8999-12-31"] {
        _ = add_file(TestFile { reference: "{series_id} {day}", series_id, dates: closed(day) })
      }
    }

    longest = `{"trigger":"closure","years":500,"months":6000,"action":"destroy"}`
    expect scene.revise(long, longest, "8999-12-31").status() == 204
    expect admin().get("/files/6").text_at("due_on") == "9999-12-31"
    expect total() == "[4,0,0] 0 2 6"
    scene.reopen_files_unnoticed()
    expect total() == "[4,0,0] 0 2 6"
  })
}

test "an agency is told from others by its exact name, whatever characters that has" {
  with_server(() => {
    series_id = add_series("A", schedule_of(1))
    agencies = [
      "Water",
      "water",
      "Wäter",
      `W"a,ter\`,
      "Wa\nter",
      "W%ter",
      "{"\u{1f4a7}".repeat(200)}",
    ]
    for n, agency in agencies {
      _ = add_file(TestFile { reference: "{n}", series_id, agency })
    }

    for agency in agencies {
      expect total("agency={agency.percent_encode()}") == "[0,0,0] 0 1 1"
    }

    // Postgres can't store a NUL.
    expect scene.post_file(TestFile { reference: "f", series_id, agency: "W\u{0}r" }).status()
      == 400
    expect scene.import_rows(["f,A,W\u{0}r,"]).status() == 400
    expect total() == "[0,0,0] 0 7 7"
  })
}
