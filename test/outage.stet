// Edits a 500 KB text through 1,200 unknown saves. That has to stay under 64 MiB, which is measured
// by hand: build this file, and look at its peak memory.
import dirty_fields { Snapshot, Tracker }

// These differ only at the end, which makes them the slowest to compare.
fn draft(number: Int) -> Text { "x".repeat(500_000) + number.zero_pad(4) }

fn main() {
  now = Clock.monotonic()
  var form = Tracker<Text>.new([:field("text", "")])
  for number in 0..1200 {
    form.set(["text"], draft(number), now)
    save = form.begin_save() else panic("the text is dirty")
    form.finish_save(save, :unknown, now)
  }

  token = form.begin_refresh()
  form.finish_refresh(token, Snapshot { fields: [(["text"], draft(600))] }, now)
  if form.held_paths().is_empty() { panic("a draft from the middle of the outage was kept") }
}
