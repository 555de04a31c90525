// What Dad remembers from one night to the next.
import file_changes { Snapshot }
import io
import json { Json, RawJson }
import ./story/plot { Ending }
import ./version { Change, Version, all_changes }

pub type Whispers = List<Change>
  where it.all(change => all_changes.has(change) and not Version.book().has(change)),
    "has something that can't be whispered"

pub data Memory {
  nights: Size = 0,
  agreed: Version = Version.book(),
  endings: Set<Ending> = Set(),
  whispers: Whispers = [],  // Those that are waiting, oldest first.
}

pub Memory is Json { is_saved = true }

// Every memory that the game has written has these, so Memory's defaults mustn't stand in for them.
data RequiredParts { nights: RawJson, agreed: RawJson, endings: RawJson }

RequiredParts is Json

// What's written tonight is what's read tomorrow.
pub fn reads_back(memory: Memory) -> Bool {
  claim succeeds and result

  json.decode_saved<Memory>(json.encode(memory)) == memory
}

pub data Unreadable { reason: json.Error }

// A memory that was loaded or saved, and what the file held then.
pub type Stored { pub readonly memory: Memory, file: Snapshot }

pub fn load(folder: Path) -> Stored {
  // Dad remembers just what was read. He only starts afresh if there was nothing there to read.
  claim if succeeds {
    (last io.read returned bytes
        and identical(result.memory, json.decode_saved<Memory>(bytes))
        and result.file.bytes == bytes)
      or (io.exists returned false
        and io.read failed io.Error { reason: :missing, .. }
        and result.memory == Memory {}
        and result.file.bytes is none)
  }

  // A broken link is there, though it reads as missing. Looking before the read keeps a first save
  // by another game from being taken for one.
  file: Path = "{folder}/memory.json"
  is_there = io.exists(file)
  saved = io.read(file) catch problem {
    if problem.reason is :missing and not is_there {
      return Stored { memory: Memory {}, file: Snapshot { bytes: none } }
    }

    fail problem
  }

  memory = json.decode_saved<Memory>(saved) catch reason { fail Unreadable { reason } }
  _ = json.decode<RequiredParts>(saved) catch reason { fail Unreadable { reason } }
  if memory.nights == Size.largest() {
    fail Unreadable { reason: json.Error { path: "", reason: "the count of nights is too large" } }
  }

  Stored { memory, file: Snapshot { bytes: saved } }
}

// Fails, and writes nothing, unless the file is still as it was when `over` was loaded or saved.
pub fn save(folder: Path, memory: Memory, over: Stored) -> Stored {
  claim before Snapshot.replace_if_unchanged(expected, _, bytes) {
    expected == over.file and bytes == json.encode(memory).bytes
  }

  claim if succeeds {
    identical(result.memory, memory)
      and last Snapshot.replace_if_unchanged(_, _, bytes) returned _
      and result.file.bytes == bytes
  }

  bytes = json.encode(memory).into_bytes()
  over.file.replace_if_unchanged("{folder}/memory.json", bytes)
  Stored { memory, file: Snapshot { bytes } }
}
