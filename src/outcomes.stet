// Records what became of some files: all of them, or none.
import error
import json { Json }
import time { Date }
import zone { Zone }
import server/db { Tx }
import server/http { Created }
import ./access { Editor, User }
import ./days { local_date, local_zone }
import ./files { Found }
import ./holds { LiftedHold }
import ./names { Description }
import ./register { Entry, Outcome }
import ./retention { EventDate, History }
import ./schedules
import ./series
import ./turns

pub fn add_routes(edit router: http.Router<User>) {
  turns.change(edit router, "POST /outcomes", record)
}

type FileIds = List<Int>
  where 1 <= it.size <= 1000 and Set.of(it).size == it.size, "must have 1 to 1,000 different ids"

// The database would refuse a NUL too, but only after any 404 or 409.
type Note = Description where not it.contains("\u{0}"), "can't have a NUL"

data NewOutcome is Json {
  file_ids: FileIds,
  outcome: Outcome,
  note: Note,
  until: EventDate?,
  done_on: EventDate?,
}

data Recorded is Json { recorded: Int }

// No hold covers the file, its retention period has run out by `day`, and it isn't kept past then.
spec fn may_go(found: Found, history: History, day: Date) -> Bool {
  schedule = history.schedule_for(found.file.dates.value)
  not found.is_held
    and found.file.dates.value.get(schedule.trigger) is some(start)
    and schedule.due_date(start) <= day
    and (found.kept_until else day) <= day
}

spec fn shows_gone_under(entry: Entry, found: Found, hold: LiftedHold, local: Zone) -> Bool {
  (placed_on, lifted_on) =
    (local.to_local(hold.placed_at).date, local.to_local(hold.lifted_at).date)
  (hold.file_id == some(entry.file_id) or hold.series_id == some(found.file.series_id))
    and ((entry.done_on is some(day) and placed_on < day and day < lifted_on)
      or (hold.placed_at <= entry.recorded_at and entry.recorded_at < hold.lifted_at))
}

fn record(editor: Editor, edit tx: Tx, new: NewOutcome) -> Created<Recorded> {
  // There's an entry for each file, and none says that its file has gone unless it may go.
  claim before register.add(_, _, entries) {
    last files.find_all(_, new.file_ids) returned sent
      and last schedules.histories returned histories
      and entries.size == sent.size
      and every at, found in sent {
        entries[at].file_id == found.file.id.value
          and entries[at].outcome == new.outcome
          and (new.outcome == :kept
            or (histories.get(found.file.series_id) is some(history)
              and any local_date(moment) returned today {
                moment == entries[at].recorded_at
                  and may_go(found, history, today)
                  and may_go(found, history, new.done_on else today)
              }))
      }
  }

  // Each entry has the date that was sent, or else the day of its recording, and never a later one.
  claim before register.add(_, _, entries) {
    every entry in entries {
      any local_date(moment) returned today {
        moment == entry.recorded_at
          and entry.done_on is some(day)
          and day == (new.done_on else today)
          and day <= today
      }
    }
  }

  // No entry shows a file that went before it was due.
  claim before register.add(_, _, entries) {
    every entry in entries {
      entry.outcome == :kept
        or (entry.due_on is some(due) and entry.done_on is some(day) and due <= day)
    }
  }

  // Nor one that went, by either of its dates, while a hold stood that has since been lifted.
  claim before register.add(_, _, entries) {
    if new.outcome != :kept {
      last files.find_all(_, new.file_ids) returned sent
        and last local_zone returned local
        and any holds.lifted(_, asked) returned past {
          identical(asked, sent) and every at, found in sent {
            every hold in past { not shows_gone_under(entries[at], found, hold, local) }
          }
        }
    }
  }

  claim if succeeds { register.add returned _ }

  now = Clock.now()
  today = local_date(now)
  if (new.outcome == :kept) != (new.until is not none) {
    fail error.bad_request(`Give an "until" date with the outcome "kept", and with no other.`)
  }

  if new.until is some(until) and until < today {
    fail error.bad_request(`The "until" date can't be before today.`)
  }

  done_on: Date = new.done_on else today
  if done_on > today {
    fail error.bad_request(`The "done_on" date can't be after today.`)
  }

  sent = files.find_all(edit tx, new.file_ids)
  series_ids = Set.of(sent.map(found => found.file.series_id)).keys()
  histories = schedules.histories(edit tx, series_ids)
  if new.outcome != :kept {
    lifted = holds.lifted(edit tx, sent)
    local = local_zone()
    spanning = lifted.filter(hold => hold.spans(done_on, now, local))
    for done, found in sent {
      invariant every one in sent[..done] {
        histories.get(one.file.series_id) is some(history)
          and may_go(one, history, today)
          and may_go(one, history, done_on)
      }

      invariant every one in sent[..done], hold in lifted {
        not (hold.was_on(one.file) and hold.spans(done_on, now, local))
      }

      must_be_free_to_go(found, histories[found.file.series_id], done_on, today)
      if spanning.any(hold => hold.was_on(found.file)) {
        fail error.conflict(
          "File {found.file.id.value} was under a hold at that time.",
          code: "held",
        )
      }
    }
  }

  codes = series.codes(edit tx, series_ids)
  entries = sent.map(found => {
    before = found.status(histories[found.file.series_id])
    Entry {
      outcome: new.outcome,
      until: new.until,
      note: new.note,
      account_id: editor.account_id,
      recorded_at: now,
      done_on,
      file_id: found.file.id.value,
      reference: found.file.reference,
      series: codes[found.file.series_id],
      agency: found.file.agency,
      dates: found.file.dates,
      schedule: json.AsText(before.schedule),
      due_on: before.due_on,
    }
  })

  change = editor.change(edit tx, series_ids)
  if new.until is some(until) {
    tx.execute("update {change.files()} set kept_until = {until} where id = any({new.file_ids})")
  } else {
    tx.execute("delete from {change.files()} where id = any({new.file_ids})")
  }

  register.add(editor, edit tx, entries)
  Created(Recorded { recorded: entries.size })
}

// Fails with 409 unless the file may go, and was already due on the day that it went.
fn must_be_free_to_go(found: Found, history: History, done_on: Date, today: Date) {
  claim succeeds == (may_go(found, history, today) and may_go(found, history, done_on))

  (id, dates) = (found.file.id.value, found.file.dates.value)
  match history.schedule_for(dates).standing(dates, found.is_held, found.kept_until) {
    :held => fail error.conflict("File {id} is under a hold.", code: "held")
    :awaiting_trigger => {
      fail error.conflict("File {id} is awaiting its trigger.", code: "awaiting_trigger")
    }
    :due(day) => if day > today {
      fail error.conflict("File {id} isn't due yet.", code: "not_due")
    } else if day > done_on {
      fail error.conflict("File {id} wasn't due yet on the \"done_on\" date.", code: "not_due")
    }
  }
}
