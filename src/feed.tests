import system { FakeDisk }

with Fs, Disk, FileInfo, FileControl = FakeDisk.new()

fn Feed.news(edit self) -> List<Text> {
  var lines = List<Text>()
  @read_new("log", (number, line) => lines.push("{number}:{line.utf8_lossy()}"))
  lines
}

test "each line is read once, and only when it's whole" {
  var feed = Feed.new(), log = io.open_to_write("log")
  log.add("Fig 26\nFig 2")
  expect feed.news() == ["1:Fig 26"]
  expect feed.news().is_empty()
  log.add("7.4\n")
  expect feed.news() == ["2:Fig 27.4"]
}

test "a file that's replaced or cut is read from its start" {
  var feed = Feed.new()
  expect feed.news() fails io.Error { reason: :missing, .. }
  io.save("log", "a\n")
  expect feed.news() == ["1:a"]
  io.save("log", "b\nc\n")
  expect feed.news() == ["1:b", "2:c"]

  var log = io.open_to_write("log")
  log.resize(0)
  log.add("d\n")
  expect feed.news() == ["1:d"]
}
