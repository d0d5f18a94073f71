// Records what became of some files: all of them, or none.
part outcomes_claims

import error
import json { Json }
import time { Date }
import zone { Zone }
import server/db { Tx }
import server/http { Created }
import ./access { Change, Editor, User }
import ./days { local_date, local_zone }
import ./files { FileStatus, Found }
import ./holds { LiftedHold }
import ./names { Description }
import ./parameters
import ./register { Entry, Outcome }
import ./retention { EventDate, History }
import ./schedules
import ./series
import ./turns

pub fn add_routes(edit router: http.Router<User>) {
  turns.change(edit router, "POST /outcomes", record)
}

// No query types are listed here, so any query parameter is refused.
pub const queries: List<parameters.Taken> = []

type FileIds = List<Int>
  where 1 <= it.size <= 1000 and Set.of(it).size == it.size, "must have 1 to 1,000 different ids"

// The database would refuse a NUL too, but only after any 404 or 409.
type Note = Description where not it.contains("\u{0}"), "can't have a NUL"

data NewOutcome is Json {
  file_ids: FileIds,
  outcome: Outcome,
  note: Note,
  until: EventDate?,
  done_on: EventDate?,
}

data Recorded is Json { recorded: Int }

fn record(editor: Editor, edit tx: Tx, new: NewOutcome) -> Created<Recorded> {
  claim before register.add(_, _, entries) { has_each_file_and_none_goes_early(entries, new) }
  claim before register.add(_, _, entries) { are_dated_as_sent(entries, new) }
  claim before register.add(_, _, entries) { none_shows_gone_before_due(entries) }
  claim before register.add(_, _, entries) { none_shows_gone_under_lifted_hold(entries, new) }
  claim if succeeds { register.add returned _ }

  decision = new.decide(Clock.now())
  sent = files.find_all(edit tx, new.file_ids)
  series_ids = Set.of(sent.map(found => found.file.series_id)).keys()
  histories = schedules.histories(edit tx, series_ids)
  if decision.fate is :gone {
    must_all_be_free_to_go(sent, histories, holds.lifted(edit tx, sent), decision, local_zone())
  }

  codes = series.codes(edit tx, series_ids)
  entries = sent.map(found => {
    series_id = found.file.series_id
    new.entry(editor, decision, found.status(histories[series_id]), codes[series_id])
  })

  change = editor.change(edit tx, series_ids)
  carry_out(edit tx, change, new.file_ids, decision.fate)
  register.add(editor, edit tx, entries)
  Created(Recorded { recorded: entries.size })
}

// ## The request's dates

// A file is gone whether it was destroyed or transferred.
type Fate = gone | kept(until: Date)

// What a request comes to, once its dates have been checked. `today` is the day of `recorded_at`.
data Decision { fate: Fate, done_on: Date, recorded_at: Moment, today: Date }

// Fails with 400 if the request's dates don't suit its outcome, or the day.
fn NewOutcome.decide(self, now: Moment) -> Decision {
  today = local_date(now)
  fate: Fate = match (@outcome, @until) {
    (:destroyed | :transferred, none) => :gone
    (:kept, some(until)) => :kept(until: until)
    else =>
      fail error.bad_request(`Give an "until" date with the outcome "kept", and with no other.`)
  }

  if fate is :kept(until) and until < today {
    fail error.bad_request(`The "until" date can't be before today.`)
  }

  done_on: Date = @done_on else today
  if done_on > today {
    fail error.bad_request(`The "done_on" date can't be after today.`)
  }

  Decision { fate, done_on, recorded_at: now, today }
}

// ## Whether the files can go

// Fails with 409 for the first file that can't go.
fn must_all_be_free_to_go(
  sent: [Found],
  histories: Map<Int, History>,
  lifted: [LiftedHold],
  decision: Decision,
  local: Zone,
) {
  claim if succeeds {
    every found in sent {
      histories.get(found.file.series_id) is some(history)
        and may_go(found, history, decision.today)
        and may_go(found, history, decision.done_on)
    }
  }

  claim if succeeds {
    every found in sent, hold in lifted {
      not (hold.was_on(found.file) and hold.spans(decision.done_on, decision.recorded_at, local))
    }
  }

  spanning = lifted.filter(hold => hold.spans(decision.done_on, decision.recorded_at, local))
  for found in sent {
    must_be_free_to_go(found, histories[found.file.series_id], spanning, decision)
  }
}

// These are all the reasons why a file can't go, and the first that applies is given. `spanning`
// has the lifted holds, on any of the files, that one of the decision's dates is inside.
fn must_be_free_to_go(found: Found, history: History, spanning: [LiftedHold], decision: Decision) {
  claim succeeds
    == (may_go(found, history, decision.today)
      and may_go(found, history, decision.done_on)
      and every hold in spanning { not hold.was_on(found.file) })

  (id, dates) = (found.file.id.value, found.file.dates.value)
  match history.schedule_for(dates).standing(dates, found.is_held, found.kept_until) {
    :held => fail error.conflict("File {id} is under a hold.", code: "held")
    :awaiting_trigger => {
      fail error.conflict("File {id} is awaiting its trigger.", code: "awaiting_trigger")
    }
    :due(day) => if day > decision.today {
      fail error.conflict("File {id} isn't due yet.", code: "not_due")
    } else if day > decision.done_on {
      fail error.conflict("File {id} wasn't due yet on the \"done_on\" date.", code: "not_due")
    } else if spanning.any(hold => hold.was_on(found.file)) {
      fail error.conflict("File {id} was under a hold at that time.", code: "held")
    }
  }
}

// ## What's saved

fn NewOutcome.entry(
  self,
  editor: Editor,
  decision: Decision,
  before: FileStatus,
  series_code: Str,
) -> Entry {
  Entry {
    outcome: @outcome,
    until: @until,
    note: @note,
    account_id: editor.account_id,
    recorded_at: decision.recorded_at,
    done_on: decision.done_on,
    file_id: before.file.id.value,
    reference: before.file.reference,
    series: series_code,
    agency: before.file.agency,
    dates: before.file.dates,
    schedule: json.AsText(before.schedule),
    due_on: before.due_on,
  }
}

fn carry_out(edit tx: Tx, change: Change, file_ids: [Int], fate: Fate) {
  match fate {
    :gone => tx.execute("delete from {change.files()} where id = any({file_ids})")
    :kept(until) => {
      tx.execute("update {change.files()} set kept_until = {until} where id = any({file_ids})")
    }
  }
}
