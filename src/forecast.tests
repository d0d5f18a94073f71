import keys
import server/scenarios
import ./scene {
  TestFile, add_file, add_series, admin, closed, keep, total, test_keys, with_server,
}

with scenarios
with Keys, keys.KeyChecks = test_keys()

test "each series has a line, in which every file has one place" {
  with_server(() => {
    series_id = add_series("B", keep(1))
    _ = add_series("A", keep(1))
    for day in ["2001-01-01", "2027-02-28", "2027-03-31", "2027-04-30", "2027-05-01"] {
      _ = add_file(TestFile { reference: day, series_id, dates: closed(day) })
    }

    _ = add_file(TestFile { reference: "open", series_id })
    _ = scene.hold_file(add_file(TestFile {
      reference: "held",
      series_id,
      dates: closed("2027-03-01"),
    }))

    reply = admin().get("/forecast?months=3")
    expect reply.json_at("months") == `["2027-03","2027-04","2027-05"]`
    expect reply.text_at("lines.0.series.code") == "A" and reply.int_at("lines.0.files") == 0
    expect reply.json_at("lines.1")
      == `{"series":{"id":1,"code":"B","title":"Papers"},`
        + `"due":[2,1,1],"held":1,"beyond_horizon":2,"files":7,"overdue":1,"awaiting_trigger":1}`
    expect total() == "[2,1,1] 1 2 7"
  })
}

test "the horizon is three years, unless another is asked for" {
  with_server(() => {
    expect admin().get("/forecast").int_at("months.size") == 36
    expect admin().get("/forecast?months=600").text_at("months.599") == "2077-02"
    for months in [0, 601] {
      expect admin().get("/forecast?months={months}").status() == 400
    }
  })
}

test "the forecast begins with this month in the archive's time zone" {
  scene.with_settings(["TZ=HST10"], () => {
    expect admin().get("/forecast").text_at("months.0") == "2027-02"
    scenarios.wait(1h)
    expect admin().get("/forecast").text_at("months.0") == "2027-03"
  })
}
