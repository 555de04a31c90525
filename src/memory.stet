// What Dad remembers from one night to the next.
import io
import json { Json }
import ./story/plot { Ending }
import ./version { Change, Version, all_changes }

pub type Whispers = List<Change>
  where it.all(change => all_changes.has(change) and not Version.book().has(change)),
    "has something that can't be whispered"

pub data Memory {
  nights: Size = 0,
  agreed: Version = Version.book(),
  endings: Set<Ending> = Set(),
  whispers: Whispers = [],  // Those that are waiting, oldest first.
}

pub Memory is Json { is_saved = true }

// What's written tonight is what's read tomorrow.
pub fn reads_back(memory: Memory) -> Bool {
  claim succeeds and result

  json.decode_saved<Memory>(json.encode(memory)) == memory
}

pub data Unreadable { reason: json.Error }

pub fn load(folder: Path) -> Memory {
  // Dad remembers just what was read. He only starts afresh if there was nothing there to read.
  claim if succeeds {
    (last io.read returned bytes and identical(result, json.decode_saved<Memory>(bytes)))
      or (io.exists returned false
        and io.read failed io.Error { reason: :missing, .. }
        and result == Memory {})
  }

  // A broken link is there, though it reads as missing. Looking before the read keeps a first save
  // by another game from being taken for one.
  file: Path = "{folder}/memory.json"
  is_there = io.exists(file)
  saved = io.read(file) catch problem {
    if problem.reason is :missing and not is_there { return Memory {} }
    fail problem
  }

  memory = json.decode_saved<Memory>(saved) catch reason { fail Unreadable { reason } }
  if memory.nights == Size.largest() {
    fail Unreadable { reason: json.Error { path: "", reason: "the count of nights is too large" } }
  }

  memory
}

pub fn save(folder: Path, memory: Memory) { io.save("{folder}/memory.json", json.encode(memory)) }
