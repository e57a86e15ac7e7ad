// When the next autosave is due. It knows the times of edits and failures, and nothing of the
// record.

pub type Wait = Duration where it >= 0s

pub data Timing {
  quiet: Wait = 1s,        // A save is due once there has been no edit for this long,
  max_wait: Wait = 10s,    // or once the oldest unsent edit has waited this long.
  first_retry: Wait = 2s,  // What a save didn't store is tried again after this long.
  max_retry: Wait = 1m,    // That doubles with each failure in a row, up to this.
}

// The times of the oldest and newest edits since a save last began.
pub data Edits { first: MonotonicTime, last: MonotonicTime }

pub type Schedule {
  pub readonly timing: Timing,
  pub readonly edits: Edits? = none,
  pub readonly retry_at: MonotonicTime? = none,
  pub readonly retry_wait: Duration? = none,  // The wait after the last save, if that one failed.
}

pub fn Schedule.new(timing: Timing) -> Schedule { Schedule { timing } }

// Returns none if there has been no edit or failure since a save last began.
pub fn Schedule.due_at(self) -> MonotonicTime? {
  claim (result is none) == (@edits is none and @retry_at is none)
  claim if result is some(due) and @edits is some(edits) {
    due <= edits.first + @timing.max_wait and due <= edits.last + @timing.quiet
  }

  claim if result is some(due) and @retry_at is some(retry) { due <= retry }

  // It's no sooner than it has to be.
  claim if result is some(due) {
    @retry_at == due
      or (@edits is some(edits)
        and (due == edits.first + @timing.max_wait or due == edits.last + @timing.quiet))
  }

  edits = @edits else return @retry_at
  due = min(edits.last + @timing.quiet, edits.first + @timing.max_wait)

  // New edits don't wait for a retry, or one field that's always refused would delay the rest.
  if @retry_at is some(retry) { min(due, retry) } else { due }
}

// Whether a save will be due by this time, however many more edits there are.
pub spec fn Schedule.is_due_by(self, deadline: MonotonicTime) -> Bool {
  (@edits is some(edits) and edits.first + @timing.max_wait <= deadline)
    or (@retry_at is some(retry) and retry <= deadline)
}

// Whether this is an earlier schedule with one more edit, at exactly this time.
pub spec fn Schedule.has_added_edit(self, before: Schedule, now: MonotonicTime) -> Bool {
  @edits is some(edits)
    and edits.first == min(before.edits?.first else now, now)
    and edits.last == max(before.edits?.last else now, now)
    and self == Schedule { ..before, edits }
}

// Whether this is an earlier schedule with one more failed save, at exactly this time.
pub spec fn Schedule.has_backed_off(self, before: Schedule, now: MonotonicTime) -> Bool {
  @retry_wait is some(wait)
    and @retry_at == now + wait
    and if before.retry_wait is some(last) {
      wait == min(last * 2, @timing.max_retry)
    } else {
      wait == min(@timing.first_retry, @timing.max_retry)
    }
}

// Edits may be reported out of order.
pub fn Schedule.note_edit(edit self, now: MonotonicTime) {
  // More typing never moves an older edit's deadline back.
  claim @edits is some(edits) and edits.first <= now <= edits.last
  claim if (old @edits) is some(before) { @edits is some(after) and after.first <= before.first }

  before = @edits else Edits { first: now, last: now }
  @edits = Edits { first: min(before.first, now), last: max(before.last, now) }
}

pub fn Schedule.note_save_began(edit self) {
  @edits = none
  @retry_at = none
}

pub fn Schedule.note_success(edit self) { @retry_wait = none }

pub fn Schedule.note_failure(edit self, now: MonotonicTime) {
  claim @retry_at is some(retry) and retry <= now + @timing.max_retry

  wait = min(@retry_wait.map(last => last * 2) else @timing.first_retry, @timing.max_retry)
  @retry_wait = wait
  @retry_at = now + wait
}

// With nothing left to send, earlier edits and failures mustn't hurry or slow the next one.
pub fn Schedule.note_idle(edit self) { self = Schedule.new(@timing) }
