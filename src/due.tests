import keys
import server/scenarios
import ./scene {
  TestFile, add_file, add_series, admin, closed, column, due, fill_fin_overdue, has_next, move_to,
  schedule_of, test_keys, with_server,
}

with scenarios
with Keys, keys.KeyChecks = test_keys()

test "this month's list has the overdue files, and no list has a held or an open one" {
  with_server(() => {
    (a, b) = (add_series("A", schedule_of(1)), add_series("B", schedule_of(2)))
    for (reference, series_id, day) in [
      ("late", b, "2001-01-01"),
      ("april", b, "2027-02-01"),
      ("march", a, "2027-02-28"),
      ("last", a, "2077-01-31"),
    ] {
      _ = add_file(TestFile { reference, series_id, dates: closed(day) })
    }

    _ = add_file(TestFile { reference: "open", series_id: a })
    held = TestFile { reference: "held", series_id: a, dates: closed("2027-02-01") }
    _ = scene.hold_file(add_file(held))

    expect due() == "late march" and due("month=2027-03") == "late march"
    expect due("month=2027-04") == "april" and due("month=2027-05") == ""
    expect due("month=2077-02") == "last"
    expect admin().get("/due").json_at("items.1") == admin().get("/files/3").body.trim()
    expect due("month=&series=&agency=&trigger=&action=&filter=&saved_filter=") == "late march"
  })
}

test "a month outside the longest forecast is refused, as is any other bad parameter" {
  with_server(() => {
    for month in ["2027-02", "2077-03", "0000-01", "9999-12", "2027-13", "2027-3", "2027-03-01"] {
      for path in ["/due", "/due.csv"] {
        expect admin().get("{path}?month={month}").status() == 400
      }
    }

    for query in ["action=burn", "filter=title%3D'x'", "limit=0", "after=x"] {
      expect admin().get("/due?{query}").status() == 400
    }
  })
}

test "the list's month is that of the archive's time zone" {
  scene.with_settings(["TZ=HST10"], () => {
    series_id = add_series("A", schedule_of(1))
    _ = add_file(TestFile { reference: "march", series_id, dates: closed("2027-02-01") })
    expect due() == "" and due("month=2027-02") == ""
    scenarios.wait(1h)
    expect due() == "march" and admin().get("/due?month=2027-02").status() == 400
  })
}

test "a list takes its caller's saved filters, and nobody else's" {
  with_server(() => {
    _ = add_series("A", schedule_of(1))
    _ = scene.import_rows(["w,A,Water,2020-01-01", "r,A,Roads,2020-01-01"])
    ann = scene.add_manager("ann")
    id = ann.post("/filters", `{"name":"Mine","filter":"agency = 'Roads'"}`).int_at("id")
    expect due("saved_filter={id}", ann) == "r"
    expect admin().get("/due?saved_filter={id}").status() == 404
  })
}

test "pages are full and miss no file, however far apart the due files are" {
  with_server(() => {
    _ = add_series("A", schedule_of(1))
    due_ids = [1, batch_size, batch_size + 1, 3 * batch_size + 1]
    rows = List.filled_by(3 * batch_size + 2, n => {
      "{n + 1},A,Water,{if due_ids.has(n + 1) { "2020-01-01" } else { "" }}"
    })

    expect scene.import_rows(rows.map(row => row[..])).status() == 200
    sheet = csv.rows(admin().get("/due.csv").body, ',')
    expect sheet[1..].map(cells => copy cells[0]) == due_ids.map(id => "{id}")
    for limit in 1..=5 {
      pages = scene.pages("/due?limit={limit}").map(page => {
        List.filled_by(page.int_at("items.size"), at => page.int_at("items.{at}.file.id"))
      })

      expect pages == due_ids.chunks(limit).map(ids => copy ids)
    }
  })
}

test "a later page shows the archive as it is by then, and carries on from the same file" {
  with_server(() => {
    move_to("2027-01-15")
    fill_fin_overdue(5)
    first = admin().get("/due?limit=2")
    expect column(first, "file.reference") == "F1 F2"

    _ = scene.hold_file(3)
    expect scene.post_outcome([1], "destroyed").status() == 201
    second = admin().get("/due?limit=2&after={first.text_at("next")}")
    expect column(second, "file.reference") == "F4 F5" and not has_next(second)
  })
}

test "the spreadsheet has the filtered list, and no cell that could run as a formula" {
  with_server(() => {
    _ = (add_series("007", schedule_of(1, action: "destroy")), add_series("B", schedule_of(2)))
    _ = scene.import_rows([
      "=1+1,007,@Water,2020-01-31",
      "other,B,Roads,2020-01-31",
      `"F, 2",B,Water,2027-01-31`,
    ])

    reply = admin().get("/due.csv?agency=@Water&agency=Water")
    expect reply.header("content-type") == sheets.content_type
    expect reply.header("content-disposition").contains("due.csv")
    expect csv.rows(reply.body, ',').map(cells => cells.join("|")) == [
      "Id|Reference|Series|Agency|Due on|Action",
      "1|'=1+1|'007|'@Water|2020-02-29|destroy",
      "3|F, 2|B|Water|2027-03-31|review",
    ]
  })
}
