test "a save is due once typing pauses" {
  start = Clock.monotonic()
  var schedule = Schedule.new(Timing {})
  expect schedule.due_at() is none
  schedule.note_edit(start)
  schedule.note_edit(start + 700ms)
  expect schedule.due_at() == start + 1700ms
  schedule.note_save_began()
  expect schedule.due_at() is none
}

test "typing that never pauses is saved after the longest wait" {
  start = Clock.monotonic()
  var schedule = Schedule.new(Timing {})
  for key in 0..100 { schedule.note_edit(start + key * 500ms) }
  expect schedule.due_at() == start + 10s
}

test "edits that are reported out of order give the same time" {
  start = Clock.monotonic()
  var schedule = Schedule.new(Timing { quiet: 3s, max_wait: each(4s, 1m) })
  schedule.note_edit(start + 2s)
  schedule.note_edit(start)
  expect schedule.due_at() == start + min(5s, schedule.timing.max_wait)
}

test "retries slow down to a limit, and start over after a success" {
  now = Clock.monotonic()
  var schedule = Schedule.new(Timing {})
  for wait in [2s, 4s, 8s, 16s, 32s, 1m, 1m] {
    schedule.note_save_began()
    schedule.note_failure(now)
    expect schedule.due_at() == now + wait
  }

  schedule.note_save_began()
  if each(true, false) { schedule.note_success() } else { schedule.note_idle() }
  schedule.note_failure(now)
  expect schedule.due_at() == now + 2s
}

test "a new edit doesn't wait for a retry, and doesn't put one off" {
  now = Clock.monotonic()
  var schedule = Schedule.new(Timing { first_retry: 30s })
  schedule.note_failure(now)
  var early = copy schedule
  early.note_edit(now + 1s)
  expect early.due_at() == now + 2s
  schedule.note_edit(now + 29.5s)
  expect schedule.due_at() == now + 30s
}

test "waits that are far too long don't overflow" {
  forever = Duration.from_ms(Int.max_value())
  var schedule = Schedule.new(Timing { quiet: forever, max_wait: forever })
  schedule.note_edit(Clock.monotonic())
  expect schedule.due_at() == MonotonicTime.distant_future()
}
