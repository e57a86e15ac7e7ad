import system { FakeLog, FakeStdout }

test "the demo resends the title, and keeps the refused seats dirty" {
  var stdout = FakeStdout.new()
  code = with Console = edit stdout, Log = FakeLog.new() { main() }
  expect code == 0
  expect stdout.out.utf8_lossy().lines() == [
    "The title is changed, and changed back while it's being saved.",
    `  save 1: set title to text("Gala")`,
    "  answered; dirty: title",
    `  save 2: set title to text("Picnic")`,
    "  answered; dirty: nothing",
    "A guest is added, and the seats get a number that the server refuses.",
    `  save 3: put guests.g1 with [(["name"], text("Ann"))]; set venue.seats to number(-1)`,
    "  answered; dirty: venue.seats",
    "The seats are reverted.",
    "  seats: number(8); all saved: true",
  ]
}
