// A second game, or somebody else, uses the save folder while a game is open.
import file_details
import io
import sim
import server/scenarios {
  CommandResult, HostProcess, check_concurrent, main_host, read_file, run_command, write_file,
}
import /src/main {
  at_home, disk_contents, enters, memory_with, past_the_wagon, printed_book, save_file, start_game,
  up_to_goodnight, up_to_the_wagon, wagon_and_ramp, wagon_night, wait_for,
}
import ./saving { Obstacle }

// Two games

test "a second game is turned away, but both versions can still be read" with scenarios {
  at_home(() => {
    game = start_game(wagon_night, past_the_wagon, until: "wheel ruts")
    expect run_command("") == CommandResult {
      exit_code: 1,
      stderr: "bedtime: Dad is already reading in another terminal\n",
    }

    expect run_command("ours").stdout.starts_with("Mabel and the Wagon")
    expect run_command("book").stdout == printed_book
    game.close_input()
    expect game.wait_for_exit(1m) == 0
  })
}

test "two games that start at once are two nights" with scenarios {
  at_home(
    () => check_concurrent(
      wagon_night,
      "--seed 3",
      busy: ["already reading"],
      first_input: past_the_wagon,
      second_input: past_the_wagon,
    )
  )
}

test "'ours' works while the very first night is being saved" with scenarios {
  at_home(() => check_concurrent(wagon_night, "ours"))
}

test "a game whose folder was deleted doesn't save over the next game's moose" with scenarios {
  at_home(() => {
    first = start_game("--save dad --seed 3")
    main_host().run_function(() => io.remove_tree("dad"))
    second = start_game("--save dad --seed 9")
    second.type_text("\n")
    wait_for(second, "She lived")

    first.type_text("{enters(4)}quit\n")
    expect first.wait_for_exit(1m) == 1
    expect first.stdout().ends_with("(He said 'budget'. It's supposed to be 'moon'.)\n")
    expect first.stderr().contains("memory.json")

    second.type_text("quit\n")
    expect second.wait_for_exit(1m) == 0 and second.stdout().contains("It's 'moose' now")
    expect run_command("--save dad ours").stdout.contains("brave moose")
  })
}

// A memory that's changed under a game

const backup: Text = memory_with(nights: 40, swapped: `["hero","grouse"]`)

// What somebody else may do to the memory while a game is open.
type Meddling =
  | restore_backup
  | change_one_byte
  | damage
  | delete
  | delete_folder
  | move_folder
  | relink_folder
  | put_file_for_folder
  | obstruct(Obstacle)

const meddlings: List<Meddling> = [
  Meddling.restore_backup,
  :change_one_byte,
  :damage,
  :delete,
  :delete_folder,
  :move_folder,
  :relink_folder,
  :put_file_for_folder,
] + Obstacle.all.map(obstacle => Meddling.obstruct(obstacle))

fn Meddling.happen(self) {
  saved = read_file(save_file) else panic("the game has saved")
  match self {
    :restore_backup => write_file(save_file, backup)
    :change_one_byte => write_file(save_file, saved.replace(`"nights":1`, `"nights":2`))
    :damage => write_file(save_file, saved[..saved.size - 1])
    :delete => main_host().run_function(() => io.remove(save_file))
    :delete_folder => main_host().run_function(() => io.remove_tree("state/bedtime"))
    :move_folder => main_host().run_function(() => io.rename("state/bedtime", "state/moved"))
    :relink_folder => {
      Meddling.move_folder.happen()
      write_file("state/other/memory.json", backup)
      main_host().run_function(() => file_details.make_symlink("other", "state/bedtime"))
    }
    :put_file_for_folder => {
      Meddling.delete_folder.happen()
      write_file("state/bedtime", backup)
    }
    :obstruct(obstacle) => {
      Meddling.delete.happen()
      obstacle.set_up()
    }
  }
}

test "whatever was done to the memory, a game with something to save stops and leaves it alone"
    with scenarios {
  meddling = each(meddlings)
  (arguments, typed, reply): (Text, Text, Text) = each(
    (wagon_night, up_to_the_wagon, ""),                     // A kept slip.
    (wagon_night, past_the_wagon, "whisper pug"),           // A new whisper.
    ("--seed 1", "whisper wagon\n{enters(5)}", "dragon!"),  // A whisper that's used up.
    ("--seed 8", up_to_goodnight, ""),                      // An ending.
  )
  at_home(() => {
    // The answer to "think" shows that Dad has answered all that came before it.
    game = start_game(arguments, "{typed}think\n", until: "(It goes: ")
    heard = game.stdout()
    meddling.happen()
    disk_before = disk_contents()

    game.type_text("{reply}\nquit\n")
    expect game.wait_for_exit(1m) == 1
    expect game.stdout() == heard and game.stderr().contains("memory.json")
    expect disk_contents() == disk_before
  })
}

test "a game with nothing more to save leaves somebody else's memory alone" with scenarios {
  meddling = each(meddlings)
  at_home(() => {
    game = start_game(wagon_night, "{past_the_wagon}think\n", until: "(It goes: ")
    meddling.happen()
    disk_before = disk_contents()

    game.type_text("no!\nagain\n{enters(1)}quit\n")
    expect game.wait_for_exit(1m) == 0
    expect disk_contents() == disk_before
  })
}

fn whisper_and_quit(game: HostProcess, word: Str) -> Int? {
  game.type_text("whisper {word}\nquit\n")
  game.wait_for_exit(1s)
}

test "of two games that last saw the same memory, only the first to save goes on" with scenarios {
  operation = each(1..=30)
  at_home(() => {
    first = start_game("--seed 3")
    Meddling.delete_folder.happen()
    second = start_game("--seed 3")

    // The second game gets its whisper at each point of the first one's save, or else after it.
    (_, during) = sim.pause_at_file_operation(
      operation,
      1m,
      () => whisper_and_quit(first, "pug"),
      _ => whisper_and_quit(second, "lamb"),
    )
    if operation == 30 { expect during is none }  // So no operation was left out.
    if during is none { _ = whisper_and_quit(second, "lamb") }

    codes = (first.wait_for_exit(1m), second.wait_for_exit(1m))
    expect codes is (some(0), some(1)) | (some(1), some(0))
    kept = if codes.0 == 0 { "pug" } else { "lamb" }
    expect run_command("", input: "whisper\n").stdout.contains("(In Dad's ear: {kept}.)")
  })
}

// What becomes of a backup that's restored just before this file operation of a starting game.
fn fate_of_backup(operation: Int) -> Text? {
  (game, restore) = sim.pause_at_file_operation(
    operation,
    1m,
    () => run_command(wagon_night),
    _ => write_file(save_file, backup),
  )
  if restore is none { return none }

  match (game.exit_code, read_file(save_file) == backup) {
    (0, false) if game.stdout.contains("night 41") => "is played"
    (1, true) if game.stdout == "" and game.stderr.contains("memory.json") => "stops the game"
    (0, false) => "is lost"
    (0, true) => "comes after the save"
    else => panic("the game ended in some other way")
  }
}

test "a backup that's restored as a game starts is only lost in the instant before the rename"
    with scenarios {
  is_first_night = each(true, false)
  at_home(() => {
    var fates = List<Text>()
    loop {
      main_host().run_function(() => io.remove_tree("state"))
      if not is_first_night {
        write_file(save_file, memory_with(nights: 2, swapped: wagon_and_ramp))
      }

      fate = fate_of_backup(fates.size + 1) else break
      fates.push(fate)
    }

    // The system can't check a file and replace it in one step (stet doc io.update).
    expect fates.count(fate => fate == "is lost") <= 5
    fates.dedup()
    expect fates == ["is played", "stops the game", "is lost", "comes after the save"]
  })
}
