// Why the flat types' draws add up to a launch's.
part of draw

proof fn joining_keeps_queues(
  earlier: [(Text, Placing)],
  queue: [(Text, Placing)],
  flat_type: Int,
) {
  require every (_, placing) in earlier { placing.flat_type < flat_type }
  require every (_, placing) in queue { placing.flat_type == flat_type }
  claim queue_in(earlier + queue, flat_type) == queue
  claim every done in 0..flat_type { queue_in(earlier + queue, done) == queue_in(earlier, done) }
}

proof fn queue_has_its_entries(
  kind: FlatType,
  entries: [Entry],
  queue: [(Text, Placing)],
  household: Str,
) {
  require is_queue_of(kind, entries, queue)
  claim results_of(queue, household)
    == entries.count(entry => entry.household == household and entry.flat_type == kind.name)

  permutation_sum(
    queue.map(((owner, placing)) => (owner, placing.eligible)),
    entries
      .filter(entry => entry.flat_type == kind.name)
      .map(entry => (entry.household, declared(kind, entry))),
    ((owner, _)) => Int(owner == household),
  )
}

// No two flat types have one name, so no entry is counted twice.
proof fn entries_add_up(entries: [Entry], flat_types: [FlatType], at: Size, household: Str) {
  require at < flat_types.size
    and every earlier in 0..at { flat_types[earlier].name != flat_types[at].name }
  claim entries_of(entries, flat_types[..at + 1], household)
    == entries_of(entries, flat_types[..at], household) + entries.count(
      entry => entry.household == household and entry.flat_type == flat_types[at].name
    )
}

proof fn totals_add_up(
  tally: Tally,
  eligible: [List<Size>],
  first_seats: [Seat],
  outcomes: [Outcome],
) {
  require tally.counts(outcomes)
  require allocation.is_fair(tally.places, eligible, first_seats, outcomes, tally.released)
  claim tally.adds_up(tally.places.reserved.sum() + tally.places.general)

  filled_add_up(tally, outcomes, tally.filled.size)
  prove every outcome in outcomes {
    if outcome is :reserved(quota) { quota < tally.filled.size }
  }

  prove tally.filled.sum() == outcomes.count(outcome => outcome is :reserved(_))
  prove outcomes.count(outcome => outcome is not :waiting(_))
    == tally.filled.sum() + tally.general_filled
}

proof fn filled_add_up(tally: Tally, outcomes: [Outcome], end: Int) {
  require tally.counts(outcomes) and 0 <= end <= tally.filled.size
  claim tally.filled[..end].sum()
    == outcomes.count(outcome => outcome is :reserved(quota) and quota < end)

  if end > 0 { filled_add_up(tally, outcomes, end - 1) }
}
