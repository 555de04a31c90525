// What Dad remembers from one night to the next.
import file_changes { Snapshot }
import io
import json { Json, RawJson }
import ./story/plot { Ending }
import ./version { Change, Version, all_changes }

pub type Whispers = List<Change>
  where it.all(change => all_changes.has(change) and not Version.book().has(change)),
    "has something that can't be whispered"

pub data Memory {
  nights: Size = 0,
  agreed: Version = Version.book(),
  endings: Set<Ending> = Set(),
  whispers: Whispers = [],  // Those that are waiting, oldest first.
}

pub Memory is Json { is_saved = true }

// What's written tonight is what's read tomorrow.
pub fn reads_back(memory: Memory) -> Bool {
  claim succeeds and result

  json.decode_saved<Memory>(json.encode(memory)) == memory
}

pub data Unreadable { reason: json.Error }

// A memory that was loaded or saved, and what the file held then.
pub type Stored { pub readonly memory: Memory, file: Snapshot }

fn file_in(folder: Path) -> Path { "{folder}/memory.json" }

pub fn load(folder: Path) -> Stored {
  // Dad remembers just what was read. He only starts afresh if there was nothing there to read.
  claim if succeeds {
    (last io.read returned bytes
        and identical(result.memory, json.decode_saved<Memory>(bytes))
        and result.file.bytes == bytes)
      or (io.exists returned false
        and io.read failed io.Error { reason: :missing, .. }
        and result.memory == Memory {}
        and result.file.bytes is none)
  }

  saved = read_if_there(file_in(folder))
    else return Stored { memory: Memory {}, file: Snapshot { bytes: none } }
  Stored { memory: decode(saved), file: Snapshot { bytes: saved } }
}

// Returns none only if nothing has this name. A broken link is there, though it reads as missing.
fn read_if_there(file: Path) -> List<u8>? {
  // Looking before the read keeps a first save by another game from being taken for a broken link.
  is_there = io.exists(file)
  io.read(file) catch problem {
    if problem.reason is :missing and not is_there { return none }
    fail problem
  }
}

fn decode(saved: [u8]) -> Memory {
  memory = json.decode_saved<Memory>(saved) catch reason { fail Unreadable { reason } }
  check_required_parts(saved)

  // Tonight is counted as one more, which has to fit in a Size too.
  if memory.nights == Size.largest() {
    fail Unreadable { reason: json.Error { path: "", reason: "the count of nights is too large" } }
  }

  memory
}

// Every memory that the game has written has these.
data RequiredParts { nights: RawJson, agreed: RawJson, endings: RawJson }

RequiredParts is Json

// Memory's defaults would stand in for a missing part, and taking them away would need a new
// version of the saved type. So the bytes are decoded a second time, just to see what's there.
fn check_required_parts(saved: [u8]) {
  _ = json.decode<RequiredParts>(saved) catch reason { fail Unreadable { reason } }
}

// Fails, and writes nothing, unless the file is still as it was when `over` was loaded or saved.
pub fn save(folder: Path, memory: Memory, over: Stored) -> Stored {
  claim before Snapshot.replace_if_unchanged(expected, _, bytes) {
    expected == over.file and bytes == json.encode(memory).bytes
  }

  claim if succeeds {
    identical(result.memory, memory)
      and last Snapshot.replace_if_unchanged(_, _, bytes) returned _
      and result.file.bytes == bytes
  }

  bytes = json.encode(memory).into_bytes()
  over.file.replace_if_unchanged(file_in(folder), bytes)
  Stored { memory, file: Snapshot { bytes } }
}
