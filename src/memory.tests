import system { FakeDisk, FsError }

with Fs, Disk, FileInfo, FileControl = FakeDisk.new()

test "a missing file means a first night" {
  expect load("dad").memory == Memory {}
  io.make_folders("dad")
  expect load("dad").memory == Memory {}
}

test "a memory that's there fails to load for any reason that its read does" {
  reason = each(FsError.all.filter(failure => failure is not :missing))
  io.make_folders("dad")
  _ = save("dad", Memory { nights: 2 }, over: load("dad"))
  Fs.read.answer_next(:failed(reason))
  expect load("dad") fails io.Error { path: "dad/memory.json", .. }
  expect load("dad").memory == Memory { nights: 2 }
}
