// Makes the same changes on the server and in the model, and compares all that they then show.
import csv
import json
import keys
import server/scenarios { kill, start }
import ./model { Archive, Code, Forecast, Horizon, Line, Paper, Reference, Rule, Target }
import ./scene { TestFile, add_series, admin, keep, test_keys, with_server }

with scenarios
with Keys, keys.KeyChecks = test_keys()

type Step =
  | put(Paper)
  | import_one(Paper)
  | delete(Reference)
  | revise(Rule)
  | hold(Target)
  | lift_oldest
  | restart

type Steps = List<(Step, Horizon)> where it.size <= 20
type Papers = List<Paper> where it.size <= 12

fn series_id(code: Code) -> Int { Int(code) + 1 }

fn file_id(reference: Reference) -> Int {
  admin().get("/files?reference={reference}").int_at("items.0.id")
}

fn as_file(paper: Paper) -> TestFile {
  var dates = Map<Text, Text>()
  for event in model.Event.all {
    if paper.date_of(event) is some(day) { dates[event.name] = day.text() }
  }

  TestFile {
    reference: "{paper.reference}",
    series_id: series_id(paper.series),
    agency: paper.agency.name,
    dates,
  }
}

// Takes the step on the server and in the model, and expects both to allow it or both to refuse.
fn take_step(edit archive: Archive, step: Step) {
  match step {
    :put(paper) => if archive.find(paper.reference) is none {
      expect archive.put(paper) and scene.post_file(as_file(paper)).status() == 201
    } else {
      reply = scene.put_file(file_id(paper.reference), as_file(paper))
      expect reply.status() == if archive.put(paper) { 200 } else { 409 }
    }
    :import_one(paper) => {
      dates = "{paper.closed?.text() else ""},{paper.paid?.text() else ""}"
      row = "{paper.reference},{paper.series.name},{paper.agency.name},{dates}"
      reply = scene.import_rows([row], triggers: "closure,final_payment")
      expect reply.status() == if archive.put(paper) { 200 } else { 409 }
    }
    :delete(reference) => if archive.find(reference) is some(paper) {
      reply = admin().delete("/files/{file_id(reference)}")
      expect reply.status() == if archive.delete(paper) { 204 } else { 409 }
    }
    :revise(rule) => {
      schedule = keep(rule.period, rule.event.name)
      expect scene.revise(series_id(rule.series), schedule, rule.effective?.text()).status() == 204
      archive.rules.push(rule)
    }
    :hold(target) => {
      _ = match target {
        :series(code) => scene.hold_series(series_id(code))
        :file(reference) if archive.find(reference) is none => return
        :file(reference) => scene.hold_file(file_id(reference))
      }

      archive.holds.push(target)
    }
    :lift_oldest => if not archive.holds.is_empty() {
      scene.lift(admin().get("/holds").int_at("items.0.id"))
      _ = archive.holds.remove(0)
    }
    :restart => restart()
  }
}

fn restart() {
  kill()
  start([])
}

fn served_forecast(query: Str) -> Forecast {
  reply = admin().get("/forecast?{query}")
  lines = List.filled_by(reply.int_at("lines.size"), at => {
    (reply.text_at("lines.{at}.series.code"), json.decode<Line>(reply.json_at("lines.{at}")))
  })

  Forecast {
    months: json.decode<List<Text>>(reply.json_at("months")),
    lines,
    total: json.decode<Line>(reply.json_at("total")),
  }
}

fn downloaded_forecast(query: Str) -> Forecast {
  rows = csv.rows(admin().get("/forecast.csv?{query}").body, ',')
  end = rows[0].size - 5
  var lines = rows[1..].map(cells => {
    counts = cells.map(cell => cell.to_int() else -1)
    [held, beyond_horizon, files, overdue, awaiting_trigger] = counts[end..] else panic("ragged")
    due = copy counts[2..end]
    (copy cells[0], Line { due, held, beyond_horizon, files, overdue, awaiting_trigger })
  })

  (_, total) = lines.pop() else panic("there's always a total")
  Forecast { months: copy rows[0][2..end], lines, total }
}

fn compare_forecasts(archive: Archive, horizon: Horizon) {
  whole = archive.forecast(horizon, false)
  expect served_forecast("months={horizon}") == whole
  for (code, line) in whole.lines {
    expect served_forecast("months={horizon}&series={code}").total == line
  }

  query = "months={horizon}&agency=water&trigger=closure"
  expect served_forecast(query) == archive.forecast(horizon, true)
  expect downloaded_forecast(query) == archive.forecast(horizon, true)
}

fn compare_files(archive: Archive) {
  expect admin().get("/files").int_at("items.size") == archive.papers.size
  for paper in archive.papers {
    shown = admin().get("/files/{file_id(paper.reference)}")
    expect json.decode<TestFile>(shown.json_at("file")) == as_file(paper)
    status = shown.text_at("status")
    expect archive.status(paper)
      == if status == "scheduled" { shown.text_at("due_on") } else { status }
  }
}

test "after each change, the stored counts equal a plain recount" (papers: Papers, steps: Steps) {
  set_time_limit(10m)
  with_server(() => {
    for code in Code.all { expect add_series(code.name, keep(2)) == series_id(code) }
    var archive = Archive {}
    for (step, horizon) in papers.map(paper => (Step.put(paper), Horizon(3))) + steps {
      take_step(edit archive, step)
      compare_forecasts(archive, horizon)
    }

    compare_files(archive)
  })
}
