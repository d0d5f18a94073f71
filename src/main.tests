// Tests of the server as a whole.
import json
import tasks
import server/access_test { Customer }
import server/scenarios { anonymous, kill, start }
import ./model { Archive, Code, Paper, Reference, Rule, Target }
import ./scene {
  TestFile, add_file, add_manager, add_series, admin, closed, keep, test_keys, total, with_server,
}

with scenarios
with Keys, KeyChecks = test_keys()

test "only an admin hands out tokens, and a new token ends the last one" {
  with_server(() => {
    ann = add_manager("ann")
    expect ann.get("/series").status() == 200 and anonymous().get("/series").status() == 401
    expect ann.post("/accounts", `{"name":"bo","role":"admin"}`).status() == 403
    expect ann.post("/accounts/2/token", "").status() == 403
    expect admin().post("/accounts/2/token", "").status() == 201
    expect ann.get("/series").status() == 401
  })
}

fn set_up_manager(name: Str) -> Customer {
  manager = add_manager(name)
  for n in 0..2 {
    body = json.object().put("name", "{name} {n}").put("filter", "agency = '{name}'").finish()
    _ = manager.post("/filters", body)
  }

  _ = manager.get("/filters?after={manager.get("/filters?limit=1").text_at("next")}")
  Customer { people: [manager], staff: [admin()], staff_only: ["/accounts/*"] }
}

// This finds each route by itself, including any that's added later.
test "managers share the archive, and nothing else" {
  set_time_limit(5m)
  access_test.run(with_server, set_up_manager, [
    :shared("/series/*"),
    :shared("/files/*"),
    :shared("/holds/*"),
    :shared("/imports"),
    :shared("/forecast"),
    :shared("/forecast.csv"),
  ])
}

// ## Against the model

type Step =
  | put(Paper)
  | import_one(Paper)
  | delete(Reference)
  | revise(Rule)
  | hold(Target)
  | lift_oldest
  | restart

type Steps = List<Step> where it.size <= 20
type Papers = List<Paper> where it.size <= 4

fn series_id(code: Code) -> Int { Int(code) + 1 }

fn file_id(reference: Reference) -> Int {
  admin().get("/files?reference={reference.name}").int_at("items.0.id")
}

fn as_file(paper: Paper) -> TestFile {
  var dates = Map<Text, Text>()
  for event in model.Event.all {
    if paper.date_of(event) is some(day) { dates[event.name] = day.text }
  }

  TestFile {
    reference: paper.reference.name,
    series_id: series_id(paper.series),
    agency: paper.agency.name,
    dates,
  }
}

// Takes the step on the server and in the model, and expects both to allow it or both to refuse.
fn take_step(edit archive: Archive, step: Step) {
  match step {
    :put(paper) => if archive.find(paper.reference) is none {
      expect archive.put(paper) and scene.post_file(as_file(paper)).status() == 201
    } else {
      reply = scene.put_file(file_id(paper.reference), as_file(paper))
      expect reply.status() == if archive.put(paper) { 200 } else { 409 }
    }
    :import_one(paper) => {
      dates = "{paper.closed?.text else ""},{paper.paid?.text else ""}"
      row = "{paper.reference.name},{paper.series.name},{paper.agency.name},{dates}"
      reply = scene.import_rows([row], triggers: "closure,final_payment")
      expect reply.status() == if archive.put(paper) { 200 } else { 409 }
    }
    :delete(reference) => if archive.find(reference) is some(paper) {
      reply = admin().delete("/files/{file_id(reference)}")
      expect reply.status() == if archive.delete(paper) { 204 } else { 409 }
    }
    :revise(rule) => {
      schedule = keep(rule.period, rule.event.name)
      expect scene.revise(series_id(rule.series), schedule, rule.effective?.text).status() == 204
      archive.rules.push(rule)
    }
    :hold(target) => {
      _ = match target {
        :series(code) => scene.hold_series(series_id(code))
        :file(reference) if archive.find(reference) is none => return
        :file(reference) => scene.hold_file(file_id(reference))
      }

      archive.holds.push(target)
    }
    :lift_oldest => if not archive.holds.is_empty() {
      scene.lift(admin().get("/holds").int_at("items.0.id"))
      _ = archive.holds.remove(0)
    }
    :restart => restart()
  }
}

fn restart() {
  kill()
  start([])
}

test "after each change, the stored counts equal a plain recount" (papers: Papers, steps: Steps) {
  set_time_limit(10m)
  with_server(() => {
    for code in Code.all { expect add_series(code.name, keep(2)) == series_id(code) }
    var archive = Archive {}
    for step in papers.map(paper => Step.put(paper)) + steps {
      take_step(edit archive, step)
      for code in Code.all {
        in_series = archive.papers.filter(paper => paper.series == code)
        expect total("series={code.name}") == archive.recount(in_series)
      }

      chosen = archive.papers.filter(paper => {
        paper.agency is :water and archive.rule_for(paper).event is :closure
      })

      expect total("agency=water&trigger=closure") == archive.recount(chosen)
    }
  })
}

// ## Races and failures

test "forecasts that race with changes leave no stale counts" {
  set_time_limit(120s)
  with_server(() => {
    series_id = add_series("A", keep(1))
    held = add_file(TestFile { reference: "f", series_id, dates: closed("2027-02-01") })
    simulate(only: [], () => {
      _ = tasks.map_index(6, n => match n {
        0 => { _ = scene.hold_file(held) }
        1 => expect scene.revise(series_id, keep(2)).status() == 204
        2 => expect scene.import_rows(["g,A,Water,2027-02-01"]).status() == 200
        else => { _ = total() }
      })
    })

    expect total() == "[0,1,0] 1 0 2"
  })
}

test "a file that's deleted or moved as its series is held is either gone first or kept" {
  set_time_limit(120s)
  with_server(() => {
    (series_id, other) = (add_series("A", keep(1)), add_series("B", keep(1)))
    id = add_file(TestFile { reference: "f", series_id })
    is_moved = each(true, false)
    statuses = simulate(only: [], () => tasks.map_index(3, n => match n {
      0 => admin().post("/holds", `{"series_id":1,"reason":"Suit"}`).status()
      1 if is_moved => scene.put_file(id, TestFile { reference: "f", series_id: other }).status()
      1 => admin().delete("/files/{id}").status()
      else => admin().get("/forecast").int_at("total.held")
    }))

    was_kept = statuses[1] == 409
    expect statuses[0] == 201 and (was_kept or statuses[1] == if is_moved { 200 } else { 204 })
    expect total("series=A") == if was_kept { "[0,0,0] 1 0 1" } else { "[0,0,0] 0 0 0" }

    // A file that any forecast showed as held is still there.
    expect was_kept or statuses[2] == 0
  })
}

test "whatever fails, an import is whole or absent, and the counts agree with the files" {
  set_time_limit(10m)
  with_server(() => {
    _ = (add_series("A", keep(1)), add_series("B", keep(2)))
    expect total() == "[0,0,0] 0 0 0"
    reply = simulate(() => scene.import_rows(["f,A,Water,2027-02-01", "g,B,Water,2027-02-01"]))
    saved = admin().get("/files").int_at("items.size")
    expect saved == 2 or (saved == 0 and reply.end is not :status(200))
    expect total() == if saved == 2 { "[1,1,0] 0 0 2" } else { "[0,0,0] 0 0 0" }
  })
}

test "a hold whose reply is lost is placed once, so lifting it frees the file" {
  with_server(() => {
    _ = add_file(TestFile { reference: "f", series_id: add_series("A", keep(1)) })
    expect total() == "[0,0,0] 0 1 1"
    client = admin().with_header("idempotency-key", "k")
    body = `{"file_id":1,"reason":"Suit"}`
    _ = simulate(only: [:lost_reply], () => client.post("/holds", body))
    hold_id = client.post("/holds", body).int_at("id")
    expect total() == "[0,0,0] 1 0 1"
    scene.lift(hold_id)
    expect total() == "[0,0,0] 0 1 1"
  })
}
