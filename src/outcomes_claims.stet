// What `record` claims of the entries that it adds to the register. These go by the request as it
// was sent, and are kept apart from the code that they check, so that one slip can't change both.
part of outcomes

// No hold covers the file, its retention period has run out by `day`, and it isn't kept past then.
spec fn may_go(found: Found, history: History, day: Date) -> Bool {
  schedule = history.schedule_for(found.file.dates.value)
  not found.is_held
    and found.file.dates.value.get(schedule.trigger) is some(start)
    and schedule.due_date(start) <= day
    and (found.kept_until else day) <= day
}

// There's an entry for each file, and none says that its file has gone unless it may go.
spec fn has_each_file_and_none_goes_early(entries: [Entry], new: NewOutcome) -> Bool {
  last files.find_all(_, new.file_ids) returned sent
    and last schedules.histories returned histories
    and entries.size == sent.size
    and every at, found in sent {
      entries[at].file_id == found.file.id.value
        and entries[at].outcome == new.outcome
        and (new.outcome == :kept
          or (histories.get(found.file.series_id) is some(history)
            and any local_date(moment) returned today {
              moment == entries[at].recorded_at
                and may_go(found, history, today)
                and may_go(found, history, new.done_on else today)
            }))
    }
}

// Each entry has the date that was sent, or else the day of its recording, and never a later one.
spec fn are_dated_as_sent(entries: [Entry], new: NewOutcome) -> Bool {
  every entry in entries {
    any local_date(moment) returned today {
      moment == entry.recorded_at
        and entry.done_on is some(day)
        and day == (new.done_on else today)
        and day <= today
    }
  }
}

spec fn none_shows_gone_before_due(entries: [Entry]) -> Bool {
  every entry in entries {
    entry.outcome == :kept
      or (entry.due_on is some(due) and entry.done_on is some(day) and due <= day)
  }
}

spec fn shows_gone_under(entry: Entry, found: Found, hold: LiftedHold, local: Zone) -> Bool {
  (placed_on, lifted_on) =
    (local.to_local(hold.placed_at).date, local.to_local(hold.lifted_at).date)
  (hold.file_id == some(entry.file_id) or hold.series_id == some(found.file.series_id))
    and ((entry.done_on is some(day) and placed_on < day and day < lifted_on)
      or (hold.placed_at <= entry.recorded_at and entry.recorded_at < hold.lifted_at))
}

// No entry shows a file that went, by either of its dates, while a hold stood that has since been
// lifted.
spec fn none_shows_gone_under_lifted_hold(entries: [Entry], new: NewOutcome) -> Bool {
  new.outcome == :kept
    or (last files.find_all(_, new.file_ids) returned sent
      and entries.size == sent.size
      and last local_zone returned local
      and any holds.lifted(_, asked) returned past {
        identical(asked, sent) and every at, found in sent {
          every hold in past { not shows_gone_under(entries[at], found, hold, local) }
        }
      })
}
