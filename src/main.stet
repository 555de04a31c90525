import cli
import file_changes { Snapshot }
import io
import random
import settings
import ./bedroom { Bedroom }
import ./layout
import ./memory

// That's Not How It Goes: a bedtime story, read by a father who is falling asleep.
data Options {
  save: cli.File?,  // keep Dad's memory in this folder
  seed: Int?,       // make the same slips for the same replies
  command: Command = :play,
}

type Command =
  | play  // hear tonight's story (the default)
  | ours  // print the version agreed so far
  | book  // print the original book

Options is cli.Cli { save as "--save FOLDER", command as "COMMAND" }

data AlreadyReading {}

// Nothing is written but Dad's memory, and the folder and the lock that it needs.
claim never uses files except [files.read, io.make_folders, io.lock, memory.save]

// Nothing is saved without checking what's there.
claim never uses files except [files.read, io.make_folders, io.lock, Snapshot.replace_if_unchanged]

fn Options.folder(self) -> Path {
  @save?.path()
    else settings.path("XDG_STATE_HOME/bedtime")
    else settings.path("LOCALAPPDATA/bedtime")
    else settings.path("HOME/.local/state/bedtime")
    else fail settings.invalid("HOME", "it isn't set, so name a folder with --save")
}

fn play(folder: Path, seed: Int) {
  // Tonight starts from the memory in this folder, and only the bedroom's memory is saved there.
  claim before Bedroom.new(remembered, _) {
    last memory.load(from) returned loaded
      and from == folder
      and identical(loaded.memory, remembered)
  }

  claim before memory.save(to, remembered, _) {
    to == folder and last Bedroom.memory returned latest and identical(latest, remembered)
  }

  // A memory that couldn't be loaded is never saved over.
  claim before memory.save(to, _, _) { last memory.load(from) returned _ and from == to }

  // A save only replaces what this game last saved, or else what it loaded.
  claim before memory.save(_, _, over) {
    (last memory.save returned stored and identical(over, stored))
      or (memory.save never called and last memory.load returned loaded and identical(over, loaded))
  }

  // Dad only responds to a line that was typed, so the end of the input can't pass for Enter.
  claim before Bedroom.respond(_, typed) {
    last io.Reader.read_line returned some(line) and typed == line.utf8_lossy()
  }

  // Nothing is printed until the night so far has been saved, so it's remembered however the run
  // ends.
  claim before io.write_stdout(_) {
    last Bedroom.memory returned latest
      and last memory.save(_, kept, _) returned _
      and latest == kept
  }

  claim before io.write_stdout(_) {
    after Bedroom.respond returned _ { Bedroom.memory called }
  }

  // Tomorrow is the next run, so the time can't matter.
  claim never uses Clock except [io.lock, Snapshot.replace_if_unchanged]

  // The lock lasts all night, so that a second game is turned away before it can stop this one.
  io.make_folders(folder)
  _lock = io.lock("{folder}/", 0s) catch io.Error { reason: :busy, .. } { fail AlreadyReading {} }

  var saved = memory.load(folder)
  var room = Bedroom(saved.memory, random.new(seed)), input = io.stdin()
  saved = memory.save(folder, room.memory(), over: saved)
  io.write_stdout(room.opening())
  while not room.is_over() {
    invariant last memory.save(_, kept, _) returned stored
      and identical(stored, saved)
      and identical(kept, saved.memory)

    reply = if input.read_line() is some(line) {
      room.respond(line.utf8_lossy())
    } else {
      room.quit()
    }

    latest = room.memory()
    if latest != saved.memory { saved = memory.save(folder, latest, over: saved) }

    io.write_stdout(reply)
  }
}

fn run(options: Options) {
  // `book` prints the original without reading the memory, and only playing saves.
  claim if options.command is :book { memory.load never called }
  claim before io.write_stdout(text) { options.command is not :book or text == layout.book }
  claim if options.command is not :play { memory.save never called }

  // Playing and `ours` print nothing until the memory has been loaded.
  claim before io.write_stdout(_) { options.command is :book or last memory.load returned _ }

  match options.command {
    :play => play(options.folder(), options.seed else Random.below(Int.max_value()))
    :ours => io.write_stdout(layout.whole_story(memory.load(options.folder()).memory.agreed))
    :book => io.write_stdout(layout.book)
  }
}

fn main() -> u8 {
  // If the memory can't be loaded, the program says so and exits with 1.
  claim if memory.load failed _ { result == 1 }
  claim after memory.load failed _ { io.report called }

  options = cli.read<Options>("bedtime") catch e { return cli.report(e) }
  run(options) catch e {
    return match e {
      AlreadyReading(_) => io.report(1, "bedtime: Dad is already reading in another terminal")
      memory.Unreadable(damage) => io.report(
        1,
        "bedtime: can't read memory.json in the save folder, so it's been left alone: {damage.reason}",
      )
      io.Error(reason) => io.report(1, "bedtime: {reason}")
      settings.Invalid(reason) => io.report(2, "bedtime: {reason}")
    }
  }

  0
}
