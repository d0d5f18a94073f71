// The lemmas behind the claims about a recount, and about the lines that are made from one.
part of counts

spec fn last_id_of(all: [Found]) -> Int {
  if all.size == 0 { 0 } else { all[all.size - 1].file.id.value }
}

proof fn next_batch_follows(all: [Found], done: Int) {
  require is_in_order(all) and 0 <= done <= all.size
  claim identical(files_after(all, last_id_of(all[..done])), all[done..])
}

proof fn one_more_file(before: Counts, after: Counts, history: History, all: [Found], new: Found) {
  require are_counts_of(before, history, all)
  require every group: Group, window: Window, figure: Figure {
    figure_in(after, group, window, figure)
      == figure_in(before, group, window, figure) + one_if(
        group_of(history, new) == group and window.counts(standing_of(history, new), figure)
      )
  }

  claim are_counts_of(after, history, all + [new])
}

// Adding up the tallies of some groups gives what counting those groups' files would.
pub proof fn groups_add_up(
  counts: Counts,
  history: History,
  all: [Found],
  window: Window,
  figure: Figure,
  is_covered: fn(Group) -> Bool,
) {
  require are_counts_of(counts, history, all)
  claim counts.entry_list().sum(entry => {
    if is_covered(entry.key) { entry.value.figure(window, figure) } else { 0 }
  })
    == all.count(found => {
      is_covered(group_of(history, found)) and window.counts(standing_of(history, found), figure)
    })

  prove every found in all {
    if window.counts(standing_of(history, found), figure) { counts.has(group_of(history, found)) }
  }

  sum_by_keys(
    counts.entry_list(),
    all,
    found => group_of(history, found),
    found => window.counts(standing_of(history, found), figure),
    part => part.figure(window, figure),
    is_covered,
  )
}

spec fn has_key(entries: [MapEntry<Group, Tally>], group: Group) -> Bool {
  any entry in entries { entry.key == group }
}

// The same for any list of distinct groups, so that it can be proved one group at a time.
proof fn sum_by_keys(
  entries: [MapEntry<Group, Tally>],
  all: [Found],
  key: fn(Found) -> Group,
  is_counted: fn(Found) -> Bool,
  size: fn(Tally) -> Int,
  is_covered: fn(Group) -> Bool,
) {
  require every j in 0..entries.size {
    every i in 0..j { entries[i].key != entries[j].key }
  }

  require every entry in entries {
    size(entry.value) == all.count(one => key(one) == entry.key and is_counted(one))
  }

  claim entries.sum(entry => if is_covered(entry.key) { size(entry.value) } else { 0 })
    == all.count(one => is_covered(key(one)) and is_counted(one) and has_key(entries, key(one)))

  if entries.size > 0 {
    (earlier, last) = (entries[..entries.size - 1], entries[entries.size - 1].key)
    sum_by_keys(earlier, all, key, is_counted, size, is_covered)

    // The last group is new, so each of its files is added just once.
    prove not has_key(earlier, last)
    count_in_two(
      all,
      one => is_covered(key(one)) and is_counted(one) and has_key(entries, key(one)),
      one => is_covered(key(one)) and is_counted(one) and has_key(earlier, key(one)),
      one => is_covered(last) and key(one) == last and is_counted(one),
    )
  }
}

proof fn count_in_two<T: Exact>(
  all: [T],
  whole: fn(T) -> Bool,
  a: fn(T) -> Bool,
  b: fn(T) -> Bool,
) {
  require every one in all { whole(one) == (a(one) or b(one)) and not (a(one) and b(one)) }
  claim all.count(whole) == all.count(a) + all.count(b)
}
