// Tests that the records never show a file that went while it was under a hold.
import json { Json }
import keys
import random { Rng }
import tasks
import time { Date }
import server/db
import server/scenarios { move_clock, wait }
import ./scene {
  TestFile, add_series, admin, closed, file_id, fill_fin, fill_fin_overdue, hold_file, import_rows,
  lift, list_size, move_to, post_outcome, refusal, schedule_of, test_keys, with_server,
}

with scenarios
with Keys, keys.KeyChecks = test_keys()
with db.Pool = db.new_pool()

fn first_time(path: Str, field: Str) -> Moment {
  time.parse(admin().get(path).text_at("items.0.{field}")) else panic("that's a time")
}

test "a hold that waits behind a destruction isn't dated before it" {
  with_server(() => {
    fill_fin_overdue(1)
    _ = tasks.all(
      () => scene.slow_change_elsewhere(2s),
      () => {
        wait(1.2s)
        expect post_outcome([1], "destroyed").status() == 201
      },
      () => {
        wait(1.3s)
        _ = scene.hold_series(1)
      },
    )

    expect first_time("/holds", "placed_at") >= first_time("/outcomes", "recorded_at")
  })
}

test "a hold isn't dated before a destruction, even by a copy whose clock is behind" {
  with_server(() => {
    fill_fin_overdue(1)
    expect post_outcome([1], "destroyed").status() == 201
    move_clock(5s * -1)
    _ = scene.hold_series(1)
    expect first_time("/holds", "placed_at") == first_time("/outcomes", "recorded_at")
  })
}

// ## Lifted holds

fn destroy_on(id: Int, done_on: Str) -> Int {
  post_outcome([id], "destroyed", done_on: copy done_on).status()
}

test "no file is recorded as having gone on a day inside a hold that has been lifted" {
  with_server(() => {
    move_to("2026-12-01")
    fill_fin_overdue(5)
    on_series = scene.hold_series(1)
    move_to("2026-12-20")
    scene.lift(on_series)
    move_to("2027-01-04")
    on_file = scene.hold_file(5)
    move_to("2027-01-08")
    scene.lift(on_file)
    move_to("2027-01-15")

    expect destroy_on(1, "2026-12-02") == 409
    expect post_outcome([1], "transferred", done_on: "2026-12-19").status() == 409
    expect destroy_on(1, "2026-12-01") == 201 and destroy_on(2, "2026-12-20") == 201
    expect post_outcome([3], "destroyed").status() == 201

    refused = post_outcome([4, 5], "destroyed", done_on: "2027-01-06")
    expect refused.status() == 409 and refused.text_at("error").starts_with("File 5 ")
    expect post_outcome([4], "kept", "2028-01-01", done_on: "2026-12-10").status() == 201
    expect destroy_on(5, "2027-01-06") == 409 and admin().delete("/files/5").status() == 204
    expect list_size("/holds") == 0
    expect list_size("/outcomes") == 4
  })
}

test "a lifted hold's days are those of the archive's time zone" {
  scene.with_settings(["TZ=HST10"], () => {
    fill_fin_overdue(2)
    hold = scene.hold_series(1)
    move_to("2027-03-03")
    scene.lift(hold)
    expect destroy_on(1, "2027-03-01") == 409
    expect destroy_on(1, "2027-02-28") == 201 and destroy_on(2, "2027-03-02") == 201
  })
}

test "a lifted hold counts for its own file, or for those that its series has at the recording" {
  with_server(() => {
    fill_fin_overdue(3)
    other = add_series("B", schedule_of(1))
    hold_ids = [scene.hold_series(1), scene.hold_file(3)]
    move_to("2027-03-03")
    for id in hold_ids { scene.lift(id) }

    _ = import_rows(["F1,B,Water,2018-01-01", "F4,FIN,Water,2018-01-01"])
    renamed = TestFile { reference: "H3", series_id: other, dates: closed("2018-01-01") }
    expect scene.put_file(3, renamed).status() == 200
    joined = file_id("F4")
    expect [1, 2, 3, joined].map(id => destroy_on(id, "2027-03-02")) == [201, 409, 409, 409]
  })
}

test "a copy whose clock is behind doesn't record a file as gone before its hold was lifted" {
  with_server(() => {
    fill_fin_overdue(1)
    hold = scene.hold_file(1)
    wait(1m)
    scene.lift(hold)
    move_clock(5s * -1)
    expect post_outcome([1], "destroyed").status() == 409
    wait(5s)
    expect post_outcome([1], "destroyed").status() == 201
  })
}

// Holds these files from 2026-12-01 until 2026-12-20, and goes on to 2027-01-15.
fn hold_in_december(file_ids: [Int]) {
  move_to("2026-12-01")
  hold_ids = file_ids.map(id => scene.hold_file(id))
  move_to("2026-12-20")
  for id in hold_ids { scene.lift(id) }
  move_to("2027-01-15")
}

test "the first file that can't go is named, whether a lifted hold stops it or something else" {
  with_server(() => {
    fill_fin(["2018-01-01", "2024-01-01", ""])
    hold_in_december([1])
    for (ids, why) in [
      ([1, 2], "409 held: File 1 was under a hold at that time."),
      ([2, 1], "409 not_due: File 2 isn't due yet."),
      ([3, 1], "409 awaiting_trigger: File 3 is awaiting its trigger."),
    ] {
      expect refusal(post_outcome(ids, "destroyed", done_on: "2026-12-10")) == why
    }

    expect list_size("/outcomes") == 0
  })
}

test "a lifted hold is the last of the reasons that a file can't go" {
  with_server(() => {
    fill_fin(["2019-12-15", "2018-01-01"])
    hold_in_december([1, 2])
    _ = scene.hold_file(2)
    expect refusal(post_outcome([1], "destroyed", done_on: "2026-12-10"))
      == `409 not_due: File 1 wasn't due yet on the "done_on" date.`
    expect refusal(post_outcome([2], "destroyed", done_on: "2026-12-10"))
      == "409 held: File 2 is under a hold."
    expect destroy_on(1, "2026-12-20") == 201
  })
}

// ## Long runs
// Holds, lifts and outcomes wait for their turns in pairs, as the clock jumps either way. Whatever
// is taken or refused, an auditor then has to find no entry inside a hold.

const file_count = 30

data Hold is Json { id: Int, series_id: Int?, file_id: Int?, placed_at: Moment }
data Entry is Json { file_id: Int, recorded_at: Moment, done_on: Date }

type Act =
  | hold_series
  | hold_file(id: Int)
  | lift(id: Int)
  | dispose(id: Int, outcome: Text, days_ago: Int)

fn listed<T: Json + Owned>(path: Str) -> List<T> {
  json.decode<List<T>>(admin().get(path).json_at("items"))
}

fn random_act(edit rng: Rng, standing: [Hold]) -> Act {
  if rng.choice(standing) is some(hold) and rng.chance(0.6) { return :lift(id: hold.id) }
  id = 1 + rng.below(file_count)
  match rng.below(6) {
    0 | 1 => :hold_series
    2 => :hold_file(id: id)
    else => :dispose(
      id: id,
      outcome: if rng.chance(0.5) { "destroyed" } else { "transferred" },
      days_ago: if rng.chance(0.5) { 0 } else { rng.below(10) },
    )
  }
}

fn Act.send(self) {
  reply = match self {
    :hold_series => admin().post("/holds", `{"series_id":1,"reason":"Suit"}`)
    :hold_file(id) => admin().post("/holds", "\{\"file_id\":{id},\"reason\":\"Suit\"}")
    :lift(id) => admin().delete("/holds/{id}")
    :dispose(id, outcome, days_ago) => {
      done_on = Date.from_day_number(scene.today().day_number() - days_ago)
      post_outcome([id], outcome, done_on: "{done_on}")
    }
  }

  expect reply.status() is 201 | 204 | 404 | 409
}

fn race(acts: [Act]) {
  _ = tasks.all(
    () => scene.slow_change_elsewhere(1s),
    () => tasks.map_index(acts.size, at => {
      wait(1.2s + 100ms * at)
      acts[at].send()
    }),
  )
}

fn day_of(at: Moment) -> Date { Date.from_day_number(at.seconds() / 86_400) }

fn Entry.is_inside(self, hold: Hold, until: Moment) -> Bool {
  (hold.file_id else @file_id) == @file_id
    and (hold.placed_at < @recorded_at < until or day_of(hold.placed_at) < @done_on < day_of(until))
}

test "whatever the order and the clocks, no entry shows a file that went under a hold" {
  set_time_limit(5m)
  var rng = random.new(each(0..3))
  with_server(() => {
    fill_fin_overdue(file_count)

    // Each hold that there has been, and a time at which it still stood.
    var known = Map<Int, (Hold, Moment)>()
    far_off = scene.server_time() + 24h * 1000
    for _ in 0..60 {
      move_clock([0s, 0s, 10s, 10s * -1, 24h, 24h * -1, 72h][rng.below(7)])
      standing = listed<Hold>("/holds")
      for hold in standing { known[hold.id] = (hold, scene.server_time()) }
      race(List.filled_by(2, _ => random_act(edit rng, standing)))
      for hold in listed<Hold>("/holds") { known[hold.id] = (hold, far_off) }

      entries = listed<Entry>("/outcomes")
      for (hold, until) in known.values() {
        expect not entries.any(entry => entry.is_inside(hold, until))
      }
    }

    expect listed<Entry>("/outcomes").size >= 5
  })
}
