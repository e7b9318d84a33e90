// Why the flat types' draws add up to a launch's.
part of draw

proof fn joining_keeps_queues(
  earlier: [(Text, Placing)],
  queue: [(Text, Placing)],
  flat_type: Int,
) {
  require every (_, placing) in earlier { placing.flat_type < flat_type }
  require every (_, placing) in queue { placing.flat_type == flat_type }
  claim queue_in(earlier + queue, flat_type) == queue
  claim every done in 0..flat_type { queue_in(earlier + queue, done) == queue_in(earlier, done) }
}

proof fn queue_has_its_entries(
  flat_type: Int,
  entries: [Entry],
  queue: [(Text, Placing)],
  household: Str,
) {
  require is_queue_of(flat_type, entries, queue)
  claim results_of(queue, household)
    == entries.count(entry => entry.household == household and entry.flat_type == flat_type)

  permutation_sum(
    queue.map(((owner, placing)) => (owner, placing.eligible)),
    entries
      .filter(entry => entry.flat_type == flat_type)
      .map(entry => (entry.household, entry.eligible)),
    ((owner, _)) => Int(owner == household),
  )
}

proof fn totals_add_up(
  tally: Tally,
  eligible: [List<Size>],
  first_seats: [Seat],
  outcomes: [Outcome],
) {
  require tally.counts(outcomes)
  require allocation.is_fair(tally.places, eligible, first_seats, outcomes, tally.released)
  claim tally.adds_up(tally.places.reserved.sum() + tally.places.general)

  filled_add_up(tally, outcomes, tally.filled.size)
  prove every outcome in outcomes {
    if outcome is :reserved(quota) { quota < tally.filled.size }
  }

  prove tally.filled.sum() == outcomes.count(outcome => outcome is :reserved(_))
  prove outcomes.count(outcome => outcome is not :waiting(_))
    == tally.filled.sum() + tally.general_filled
}

proof fn filled_add_up(tally: Tally, outcomes: [Outcome], end: Int) {
  require tally.counts(outcomes) and 0 <= end <= tally.filled.size
  claim tally.filled[..end].sum()
    == outcomes.count(outcome => outcome is :reserved(quota) and quota < end)

  if end > 0 { filled_add_up(tally, outcomes, end - 1) }
}
