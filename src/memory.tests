import system { FakeDisk, FsError }

with Fs, Disk, FileInfo, FileControl = FakeDisk.new()

test "a missing file means a first night" {
  expect load("dad") == Memory {}
  io.make_folders("dad")
  expect load("dad") == Memory {}
}

test "a memory that's there fails to load for any reason that its read does" {
  reason = each(FsError.all.filter(failure => failure is not :missing))
  io.make_folders("dad")
  save("dad", Memory { nights: 2 })
  Fs.read.answer_next(:failed(reason))
  expect load("dad") fails io.Error { path: "dad/memory.json", .. }
  expect load("dad") == Memory { nights: 2 }
}
