import system { FakeDisk, FsError }
import ./helpers { any_version }

with Fs, Disk, FileInfo, FileControl = FakeDisk.new()

test "a missing file means a first night" {
  expect load("dad").memory == Memory {}
  io.make_folders("dad")
  expect load("dad").memory == Memory {}
}

test "a memory that's there fails to load for any reason that its read does" {
  reason = each(FsError.all.filter(failure => failure is not :missing))
  io.make_folders("dad")
  _ = save("dad", Memory { nights: 2 }, over: load("dad"))
  Fs.read.answer_next(:failed(reason))
  expect load("dad") fails io.Error { path: "dad/memory.json", .. }
  expect load("dad").memory == Memory { nights: 2 }
}

// Each way to leave these members of an object out or in, with the names that are left.
fn objects_from(members: [(Text, Text)]) -> List<(List<Text>, Text)> {
  var subsets: List<List<(Text, Text)>> = [[]]
  for member in members { subsets += subsets.map(subset => subset + [member]) }
  subsets.map(
    subset => (
      subset.map(((name, _)) => name),
      "\{{subset.map(((name, value)) => "\"{name}\":{value}").join(",")}}",
    )
  )
}

// This takes the parts from what's written, so it covers any that's added later.
fn members_of(object: Str) -> List<(Text, Text)> {
  json.decode<Map<Text, json.RawJson>>(object).map((name, value) => (name, json.encode(value)))
}

test "a memory opens with all its parts, or with all but its whispers, and in no other way" (
  nights: u16,
  seed: Int,
  endings: Set<Ending>,
) {
  agreed = any_version(seed)
  whole = Memory { nights, agreed, endings, whispers: [:swap(:gift, "pug")] }
  parts = members_of(json.encode(whole))
  io.make_folders("dad")
  for (names, saved) in objects_from(parts) {
    io.save("dad/memory.json", saved)
    if names.size == parts.size {
      expect load("dad").memory == whole
    } else if names.size == parts.size - 1 and not names.has("whispers") {
      expect load("dad").memory == Memory { nights, agreed, endings }
    } else {
      expect load("dad") fails Unreadable { .. }
    }
  }
}

test "a part that's null, or a version with a part missing, is no better" {
  saved = each(
    `{"nights":null,"agreed":{"swapped":[],"told":[]},"endings":[]}`,
    `{"nights":4,"agreed":null,"endings":[]}`,
    `{"nights":4,"agreed":{"swapped":[],"told":[]},"endings":null}`,
    `{"nights":4,"agreed":{"swapped":[]},"endings":[]}`,
    `{"nights":4,"agreed":{"told":[]},"endings":[]}`,
  )
  Fs.files["dad/memory.json"] = copy saved.bytes
  expect load("dad") fails Unreadable { .. }
}
