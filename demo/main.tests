import system { FakeDisk, FakeLog, FakeStdout }

with Fs, Disk, FileInfo, FileControl = FakeDisk.new(), Log = FakeLog.new()

fn run_demo() -> Text {
  var stdout = FakeStdout.new()
  code = with Console = edit stdout { main() }
  expect code == 0
  stdout.out.utf8_lossy()
}

test "the 3 votes that Bo hadn't seen survive his reset and Ann's handoff" {
  expect run_demo().lines() == [
    "Bo hears from Ann, sees 5 votes, and resets them",
    "Ann hasn't heard of that, adds 3, and sees 8",
    "The hub's receipt is lost",
    "Ann leaves after 2 offers, and the hub sees 8",
    "Bo's reset arrives: the hub sees 3, and Bo 3",
  ]
}

test "a second run carries on from the hub's save" {
  _ = run_demo()
  expect run_demo().starts_with("Bo hears from Ann, sees 8 votes")
}
