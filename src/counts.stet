// The counts of one series' files, which are stored until something changes them.
part counts_lemmas

import json { Json }
import server/cached
import server/db { Tx }
import ./files { Found }
import ./retention { Action, History, Schedule, Standing }
import ./schedules
import ./tally { Figure, Tally, Window, one_if }

// The files of a series that no filter can tell apart.
pub data Group is Json { agency: Text, trigger: Text, action: Action }

// Returns a file's group, given the schedule that governs it. Filters see only groups, so the
// counts and the due lists both get theirs here, or a list could differ from its figure in the
// forecast.
pub fn group_under(schedule: Schedule, found: Found) -> Group {
  action = schedule.action_for(found.file.dates.value, found.kept_until)
  Group { agency: found.file.agency, trigger: schedule.trigger, action }
}

pub type Counts = Map<Group, Tally>

spec fn figure_in(counts: Counts, group: Group, window: Window, figure: Figure) -> Int {
  if counts.get(group) is some(found) { found.figure(window, figure) } else { 0 }
}

// The claims hold `group_under` to this, so it mustn't call that.
pub spec fn group_of(history: History, found: Found) -> Group {
  schedule = history.schedule_for(found.file.dates.value)
  action = schedule.action_for(found.file.dates.value, found.kept_until)
  Group { agency: found.file.agency, trigger: schedule.trigger, action }
}

pub spec fn standing_of(history: History, found: Found) -> Standing {
  dates = found.file.dates.value
  history.schedule_for(dates).standing(dates, found.is_held, found.kept_until)
}

// Whether `counts` has just these files, each once, for any forecast that may be asked of it.
pub spec fn are_counts_of(counts: Counts, history: History, all: [Found]) -> Bool {
  every group: Group, window: Window, figure: Figure {
    figure_in(counts, group, window, figure) == all.count(found => {
      group_of(history, found) == group and window.counts(standing_of(history, found), figure)
    })
  }
}

fn count_file(edit counts: Counts, history: History, found: Found) {
  // In every forecast, the file adds one to just the figures that it counts in, in its own group. A
  // held file counts as held, and in no month.
  claim every group: Group, window: Window, figure: Figure {
    is_here =
      group == group_of(history, found) and window.counts(standing_of(history, found), figure)

    figure_in(counts, group, window, figure)
      == figure_in(old counts, group, window, figure) + one_if(is_here)
  }

  dates = found.file.dates.value
  schedule = history.schedule_for(dates)
  standing = schedule.standing(dates, found.is_held, found.kept_until)
  counts.get_or_insert(group_under(schedule, found), Tally.new()).add(standing)
}

fn read_batch(edit tx: Tx, series_id: Int, after_id: Int, size: Size) -> List<Found> {
  tx.all<Found>("""
    select * from {files.with_holds()} as found
    where series_id = {series_id} and id > {after_id} order by id limit {size}
    """)
}

spec fn files_after(all: [Found], id: Int) -> [Found] {
  all.filter(found => found.file.id.value > id)
}

spec fn is_in_order(all: [Found]) -> Bool {
  every j in 0..all.size {
    all[j].file.id.value > 0 and every i in 0..j { all[i].file.id.value < all[j].file.id.value }
  }
}

// What the proof takes `read_batch`'s statement to mean, if `all` is the series' files.
spec fn series_has(all: [Found]) -> Bool {
  is_in_order(all) and every read_batch(_, _, after_id, size) returned batch {
    identical(batch, files_after(all, after_id).first_items(size))
  }
}

// Reads the files in batches, so that a series needn't fit in memory.
fn recount(edit tx: Tx, series_id: Int, batch_size: Size = 2000) -> Counts {
  require batch_size > 0
  claim before read_batch(_, asked_id, _, size) { asked_id == series_id and size == batch_size }

  // Each of the series' files is counted once, wherever the batches end.
  claim if succeeds {
    any schedules.history(_, asked_id) returned history {
      asked_id == series_id and every all: List<Found> {
        if series_has(all) { are_counts_of(result, history, all) }
      }
    }
  }

  history = schedules.history(edit tx, series_id)
  var counts = Counts(), last_id = 0
  spec var counted: [Found] = []
  loop {
    invariant are_counts_of(counts, history, counted)
    invariant last_id == last_id_of(counted)
    invariant every all: List<Found> {
      if series_has(all) {
        counted.size <= all.size and identical(counted, all[..counted.size])
      }
    }

    spec earlier = counted
    batch = read_batch(edit tx, series_id, last_id, batch_size)
    prove every all: List<Found> {
      if series_has(all) {
        earlier.size <= all.size and identical(batch, all[earlier.size..].first_items(batch_size))
      }
    } by {
      next_batch_follows(all, earlier.size)
    }

    for done, found in batch {
      invariant identical(counted, earlier + batch[..done])
      invariant are_counts_of(counts, history, counted)
      invariant last_id == last_id_of(counted)

      spec before = counts
      count_file(edit counts, history, found)
      proof one_more_file(before, counts, history, counted, found)
      last_id = found.file.id.value
      spec counted = counted + [found]
    }

    if batch.size < batch_size { return counts }
  }
}

// The cache's owner is the series' id, so each series is forgotten by itself.
data SeriesCounts is Json {}

SeriesCounts is cached.Question<Text> {
  name = "series_counts"
  ttl = 24h
  ends_at_changes = false  // `Editor.change` says when they end.

  fn answer(self, series_id: Text, edit tx: Tx) -> Counts {
    // What's stored for a series is a recount of that series.
    claim every id: Int {
      if succeeds and series_id == "{id}" {
        last recount(_, id, _) returned counted and identical(result, counted)
      }
    }

    recount(edit tx, series_id.to_int() else panic("the owner is a series' id"))
  }
}

// The cache keeps counts as JSON, which loses nothing.
pub proof fn counts_read_back(counts: Counts) {
  claim json.try_decode<Counts>(json.encode(counts)) == counts
}

// Returns the counts as of `tx`'s snapshot, and recounts only if they aren't stored.
pub fn stored(edit tx: Tx, series_id: Int) -> Counts {
  claim before cached.get<SeriesCounts, Text>(_, owner, _) { owner == "{series_id}" }
  claim if succeeds { cached.get returned _ }

  cached.get(edit tx, "{series_id}", SeriesCounts {})
}

// Takes effect on every copy of the server, when `tx` commits.
pub fn forget(edit tx: Tx, series_id: Int) {
  claim any cached.forget<SeriesCounts, Text>(_, owner) returned _ { owner == "{series_id}" }

  cached.forget<SeriesCounts, Text>(edit tx, "{series_id}")
}
