test "a caller waits for a read that begins after it came" {
  var reads = LogReads.new()
  early = reads.join_next()
  reads.begin()
  late = reads.join_next()
  expect reads.outcome(early) is :pending

  reads.end(none)
  expect reads.outcome(early) is :succeeded and reads.outcome(late) is :pending
  expect reads.waiting() == 1

  reads.begin()
  reads.end(error.unavailable("it's down"))
  expect reads.outcome(early) is :succeeded and reads.outcome(late) is :failed(_)
}
