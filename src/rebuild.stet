// Counts each series afresh in the night after an import has changed it, so that the morning's
// first forecast needn't. However many imports there were that day, a series is rebuilt once.
import sql { Row }
import tasks
import zone { Zone }
import server/db { Tx }
import server/jobs
import server/jobs_sql
import ./access
import ./counts
import ./days

// Returns when the rebuild will begin.
pub fn schedule(edit tx: Tx, series_ids: [Int]) -> Moment {
  at = next_night(days.local_zone(), Clock.now())
  tx.execute("""
    update {access.series()} set rebuild_at = {at}, rebuild_number = rebuild_number + 1
    where id = any({series_ids})
    """)

  at
}

// Returns the next 02:00. If the clocks skip that, it's the moment when they jump.
fn next_night(local: Zone, now: Moment) -> Moment {
  nightly = zone.parse_cron("0 2 * * *") catch _ { panic("that's a valid schedule") }
  nightly.next(local, now) else panic("it's long before the year 9999")
}

// A series' row while it waits to be rebuilt. Each import asks for a rebuild with a new number. The
// time can't tell them apart, since a copy whose clock is behind may name one that has passed.
data PendingRebuild is Row { id: Int, rebuild_number: Int }

pub fn run() {
  jobs_sql.run_due(
    "rebuild_counts",
    () => access.series(),
    "rebuild_at",
    once_per: "rebuild_number",
    begin,
    job => count_again(job.value),
    finish,
    jobs.Options { max_concurrent: 2, try_timeout: 30m, limits: tasks.Limits { cpu: :total(10m) } },
  )
}

fn begin(edit tx: Tx, pending: PendingRebuild, _was_cut_short: Bool) -> PendingRebuild? {
  counts.forget(edit tx, pending.id)
  pending
}

// Counts are only stored by a transaction that can't write, so this is a step of its own.
fn count_again(pending: PendingRebuild) -> PendingRebuild {
  _ = db.snapshot(tx => counts.stored(edit tx, pending.id))
  pending
}

// If another import has come meanwhile, the rebuild that it asked for stands.
fn finish(edit tx: Tx, _now: PendingRebuild?, begun: PendingRebuild) {
  tx.execute("""
    update {access.series()} set rebuild_at = null
    where id = {begun.id} and rebuild_number = {begun.rebuild_number}
    """)

  tx.log_after_commit("rebuilt the counts of series {begun.id}")
}
