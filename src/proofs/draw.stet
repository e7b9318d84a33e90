// Why the flat types' draws add up to a launch's.
part of draw

proof fn joining_keeps_queues(
  earlier: [(Text, Placing)],
  queue: [(Text, Placing)],
  flat_type: Int,
) {
  require every (_, placing) in earlier { placing.flat_type < flat_type }
  require every (_, placing) in queue { placing.flat_type == flat_type }
  claim queue_in(earlier + queue, flat_type) == queue
  claim every done in 0..flat_type { queue_in(earlier + queue, done) == queue_in(earlier, done) }
}
