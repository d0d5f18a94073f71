import error
import keys
import sql
import server/db { Schema }
import server/scenarios
import server/test_db
import ./database
import ./main
import ./scene { admin, post_outcome, test_keys, with_server }

with scenarios
with Keys, keys.KeyChecks = test_keys()

test "the database refuses to change or remove an entry" {
  with_server(() => {
    scene.fill_archive()
    expect post_outcome([1], "destroyed").status() == 201
    statement: Sql = if each(true, false) {
      "update outcome set note = ''"
    } else {
      "delete from outcome"
    }

    with db.Pool = db.new_pool(), db.Db = test_db.of_scene() {
      expect db.execute(db.unchecked(statement)) fails error.Error { status: 500, .. }
    }

    expect admin().get("/outcomes").text_at("items.0.note") == "Done"
  })
}

const steps_before_done_on = 18

const old_entry: Sql = """
  insert into outcome (outcome, until, note, account_id, recorded_at, file_id, reference, series,
    agency, dates, schedule, due_on)
  values ('kept', '2030-01-01', 'Decided on 2026-12-18', 1, '2027-01-05 10:00Z', 7, 'F7', 'FIN',
    'Water', '\{"closure":"2018-03-31"}',
    '\{"trigger":"closure","years":7,"months":0,"action":"destroy"}', '2025-03-31')
  """

test "an entry from before `done_on` shows null there, and all else as it was" {
  test_db.run(
    main.main,
    database.Migrations.steps[..steps_before_done_on],
    inserts: [old_entry],
    () => {
      scene.fill_archive()
      expect post_outcome([1], "destroyed").status() == 201

      listed = admin().get("/outcomes")
      expect listed.json_at("items.0")
        == `{"id":1,"outcome":"kept","until":"2030-01-01","note":"Decided on 2026-12-18",`
          + `"account_id":1,"recorded_at":"2027-01-05T10:00:00.000Z","done_on":null,"file_id":7,`
          + `"reference":"F7","series":"FIN","agency":"Water","dates":{"closure":"2018-03-31"},`
          + `"schedule":{"trigger":"closure","years":7,"months":0,"action":"destroy"},`
          + `"due_on":"2025-03-31"}`
      expect listed.text_at("items.1.done_on") == "2027-03-01"
    },
  )
}
