// The counts of one series' files, which are stored until something changes them.
import json { Json }
import time { YearMonth }
import server/cached
import server/db { Tx }
import ./files { Found }
import ./retention { Dates, History }
import ./schedules
import ./tally { Tally }

// The files of a series that no filter can tell apart.
pub data Group is Json { agency: Text, trigger: Text }

pub type Counts = Map<Group, Tally>

spec fn due_in(counts: Counts, group: Group, month: YearMonth) -> Int {
  if counts.get(group) is some(found) { found.due_in(month) } else { 0 }
}

fn count_file(edit counts: Counts, history: History, agency: Str, dates: Dates, is_held: Bool) {
  claim counts.values().sum(part => part.files) == (old counts).values().sum(part => part.files) + 1

  claim counts.values().sum(part => part.held)
    == (old counts).values().sum(part => part.held) + if is_held { 1 } else { 0 }

  // It's due in one month of one group, if at all, and no other month's count changes.
  spec governing = history.schedule_for(dates)
  claim every group: Group, month: YearMonth {
    is_here = group.agency == agency
      and group.trigger == governing.trigger
      and governing.standing(dates, is_held) is :due(day)
      and day.year_month() == month

    due_in(counts, group, month) == due_in(old counts, group, month) + if is_here { 1 } else { 0 }
  }

  // A held file is never counted as due.
  claim every group: Group, month: YearMonth {
    if is_held {
      due_in(counts, group, month) == due_in(old counts, group, month)
    }
  }

  schedule = history.schedule_for(dates)
  group = Group { agency, trigger: schedule.trigger }
  counts.get_or_insert(group, Tally.new()).add(schedule.standing(dates, is_held))
}

// Reads the files in batches, so that a series needn't fit in memory.
fn recount(edit tx: Tx, series_id: Int, batch_size: Int = 2000) -> Counts {
  history = schedules.history(edit tx, series_id)
  var counts = Counts(), last_id = 0
  loop {
    batch = tx.all<Found>("""
      select * from {files.with_holds()} as found
      where series_id = {series_id} and id > {last_id} order by id limit {batch_size}
      """)

    for found in batch {
      count_file(edit counts, history, found.file.agency, found.file.dates.value, found.is_held)
      last_id = found.file.id.value
    }

    if batch.size < batch_size { return counts }
  }
}

// The cache's owner is the series' id, so each series is forgotten by itself.
data SeriesCounts is Json {}

SeriesCounts is cached.Question<Text> {
  name = "series_counts"
  ttl = 24h
  ends_at_changes = false  // `Editor.change` says when they end.

  fn answer(self, series_id: Text, edit tx: Tx) -> Counts {
    recount(edit tx, series_id.to_int() else panic("the owner is a series' id"))
  }
}

// Returns the counts as of `tx`'s snapshot, and recounts only if they aren't stored.
pub fn stored(edit tx: Tx, series_id: Int) -> Counts {
  cached.get(edit tx, "{series_id}", SeriesCounts {})
}

// Takes effect on every copy of the server, when `tx` commits.
pub fn forget(edit tx: Tx, series_id: Int) {
  cached.forget<SeriesCounts, Text>(edit tx, "{series_id}")
}
