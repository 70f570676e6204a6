// Why right witnesses make the loops independent.
part of independence

// Of the picked loops, only the latest has an odd number of its witness's runs. So together they
// have an odd number, and one of those runs is on an odd number of them.
proof fn latest_pick_is_left(picked: [Size], chosen: [Loop], witnesses: [Witness]) {
  require witnesses.size == chosen.size and is_selection(picked, chosen.size)
  require every at in 0..chosen.size { is_right(at, chosen, witnesses) }
  claim leaves_a_run(picked, chosen)

  latest = latest_of(picked, witnesses)
  runs = witnesses[latest].runs

  parity_of_sum(picked, latest, at => runs_shared(runs, at, chosen))
  sum_by_rows_or_columns(
    picked,
    runs,
    (at, run) => times_on(run, at, chosen),
    at => runs_shared(runs, at, chosen),
    run => picked.sum(at => times_on(run, at, chosen)),
  )
  odd_sum_has_odd_term(runs, run => picked.sum(at => times_on(run, at, chosen)))
}

proof fn odd_sum_has_odd_term(items: [Size], term: fn(Size) -> Int) {
  claim if items.sum(term) % 2 != 0 {
    any item in items { term(item) % 2 != 0 }
  }

  if items.size > 0 { odd_sum_has_odd_term(items[..items.size - 1], term) }
}

spec fn latest_of(picked: [Size], witnesses: [Witness]) -> Size {
  require picked.size > 0 and every at in picked { at < witnesses.size }
  claim picked.has(result)
  claim every at in picked { witnesses[at].turn <= witnesses[result].turn }

  if picked.size == 1 { return picked[0] }
  rival = latest_of(picked[1..], witnesses)
  if witnesses[rival].turn > witnesses[picked[0]].turn { rival } else { picked[0] }
}

proof fn parity_of_sum(items: [Size], odd_one: Size, term: fn(Size) -> Int) {
  require every item in items {
    term(item) >= 0 and term(item) % 2 == if item == odd_one { 1 } else { 0 }
  }

  claim items.sum(term) >= 0
  claim items.sum(term) % 2 == items.count_of(odd_one) % 2

  if items.size > 0 { parity_of_sum(items[..items.size - 1], odd_one, term) }
}
