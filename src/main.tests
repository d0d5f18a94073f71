// Tests of the server as a whole.
import tasks
import server/scenarios { anonymous, kill, start }
import ./model { Archive, Code, Paper, Reference, Rule, Target }
import ./scene {
  TestFile, add_file, add_manager, add_series, admin, closed, keep, test_keys, total, with_server,
}

with scenarios
with Keys, KeyChecks = test_keys()

test "only an admin hands out tokens, and a new token ends the last one" {
  with_server(() => {
    ann = add_manager("ann")
    expect ann.get("/series").status() == 200 and anonymous().get("/series").status() == 401
    expect ann.post("/accounts", `{"name":"bo","role":"admin"}`).status() == 403
    expect ann.post("/accounts/2/token", "").status() == 403
    expect admin().post("/accounts/2/token", "").status() == 201
    expect ann.get("/series").status() == 401
  })
}

// ## Against the model

type Step =
  | put(Paper)
  | import_one(Paper)
  | delete(Reference)
  | revise(Rule)
  | hold(Target)
  | lift_oldest
  | restart

type Steps = List<Step> where it.size <= 20
type Papers = List<Paper> where it.size <= 4

fn series_id(code: Code) -> Int { Int(code) + 1 }

fn file_id(reference: Reference) -> Int {
  admin().get("/files?reference={reference.name}").int_at("items.0.id")
}

fn as_file(paper: Paper) -> TestFile {
  var dates = Map<Text, Text>()
  for event in model.Event.all {
    if paper.date_of(event) is some(day) { dates[event.name] = day.text }
  }

  TestFile {
    reference: paper.reference.name,
    series_id: series_id(paper.series),
    agency: paper.agency.name,
    dates,
  }
}

// Takes the step on the server and in the model, and expects both to allow it or both to refuse.
fn take_step(edit archive: Archive, step: Step) {
  match step {
    :put(paper) => if archive.find(paper.reference) is none {
      expect archive.put(paper) and scene.post_file(as_file(paper)).status() == 201
    } else {
      reply = scene.put_file(file_id(paper.reference), as_file(paper))
      expect reply.status() == if archive.put(paper) { 200 } else { 409 }
    }
    :import_one(paper) => {
      dates = "{paper.closed?.text else ""},{paper.paid?.text else ""}"
      row = "{paper.reference.name},{paper.series.name},{paper.agency.name},{dates}"
      reply = scene.import_rows([row], triggers: "closure,final_payment")
      expect reply.status() == if archive.put(paper) { 200 } else { 409 }
    }
    :delete(reference) => if archive.find(reference) is some(paper) {
      reply = admin().delete("/files/{file_id(reference)}")
      expect reply.status() == if archive.delete(paper) { 204 } else { 409 }
    }
    :revise(rule) => {
      schedule = keep(rule.period, rule.event.name)
      expect scene.revise(series_id(rule.series), schedule, rule.effective?.text).status() == 204
      archive.rules.push(rule)
    }
    :hold(target) => {
      _ = match target {
        :series(code) => scene.hold_series(series_id(code))
        :file(reference) if archive.find(reference) is none => return
        :file(reference) => scene.hold_file(file_id(reference))
      }

      archive.holds.push(target)
    }
    :lift_oldest => if not archive.holds.is_empty() {
      scene.lift(admin().get("/holds").int_at("items.0.id"))
      _ = archive.holds.remove(0)
    }
    :restart => restart()
  }
}

fn restart() {
  kill()
  start([])
}

test "after each change, the stored counts equal a plain recount" (papers: Papers, steps: Steps) {
  set_time_limit(120s)
  with_server(() => {
    for code in Code.all { expect add_series(code.name, keep(2)) == series_id(code) }
    var archive = Archive {}
    for step in papers.map(paper => Step.put(paper)) + steps {
      take_step(edit archive, step)
      for code in Code.all {
        in_series = archive.papers.filter(paper => paper.series == code)
        expect total("series={code.name}") == archive.recount(in_series)
      }

      chosen = archive.papers.filter(paper => {
        paper.agency is :water and archive.rule_for(paper).event is :closure
      })

      expect total("agency=water&trigger=closure") == archive.recount(chosen)
    }
  })
}
