// What Dad remembers from one run to the next, and what happens if that can't be saved or read.
import file_details
import io
import server/scenarios { CommandResult, main_host, read_file, run_command, write_file }
import /src/main {
  at_home, disk_contents, kill_game, memory_with, past_the_wagon, printed_book, save_file,
  start_game, up_to_the_wagon, wagon_and_ramp, wagon_night,
}

test "tomorrow the wagon is right, and the book is unchanged" with scenarios {
  at_home(() => {
    expect run_command(wagon_night, input: past_the_wagon).exit_code == 0

    tomorrow = run_command("", input: "it's a dragon\nbook\n").stdout
    expect tomorrow.contains("night 2") and tomorrow.contains("'Mabel and the Wagon, again?")
    expect tomorrow.contains("It's always been the wagon.")
    expect tomorrow.contains(printed_book)
    expect run_command("book").stdout == printed_book
    expect not run_command("ours").stdout.contains("dragon")
    expect run_command("--save next-door ours").stdout == printed_book
  })
}

test "a memory that an earlier build saved still opens" with scenarios {
  (swapped, told, endings) = (`["beast","flagon"]`, `["scarf",false],["gary",true]`, `"lodger"`)
  at_home(() => {
    write_file(save_file, memory_with(6, swapped, told, endings))
    ours = run_command("ours").stdout
    expect ours.starts_with("Mabel and the Flagon")
    expect ours.contains("Gary from Sales") and not ours.contains("scarf")

    tonight = run_command("", input: "whisper\n").stdout
    expect tonight.contains("night 7") and tonight.contains("meetings since nine")
    expect tonight.contains("(There's nothing in Dad's ear.)")
    expect read_file(save_file) == memory_with(7, swapped, told, endings, whispers: "")
  })
}

// A game that's cut short

test "a kept slip survives the game being killed" with scenarios {
  at_home(() => {
    game = start_game(wagon_night, past_the_wagon, until: "wheel ruts")
    kill_game(game)
    expect run_command("").stdout.contains("Mabel and the Wagon")
  })
}

test "a night that's stopped before any reply still counts" with scenarios {
  at_home(() => {
    game = start_game(wagon_night)
    kill_game(game)
    expect run_command("").stdout.contains("night 2")
  })
}

test "whispers survive the game being killed, in order, and tomorrow allows three more"
    with scenarios {
  at_home(() => {
    typed = "whisper pug\nwhisper no scarf\nwhisper gary\n"
    game = start_game(wagon_night, typed, until: "You whisper 'gary'")
    kill_game(game)
    expect (read_file(save_file) else "").ends_with(
      `"whispers":[{"swap":["gift","pug"]},{"leave_out":"scarf"},{"put_in":"gary"}]}`
    )

    tomorrow = run_command("", input: "whisper lamb\nwhisper slug\nwhisper bus\nwhisper\n")
    expect tomorrow.stdout.contains("(In Dad's ear: no scarf, gary, lamb, slug, bus.)")
  })
}

test "Dad doesn't read on from a slip that couldn't be saved" with scenarios {
  at_home(() => {
    game = start_game(wagon_night, up_to_the_wagon, until: "green wagon")
    scenarios.set_disk_fault(:full)
    game.type_text("\n")
    expect game.wait_for_exit(1m) == 1
    expect not game.stdout().contains("wheel ruts")
    scenarios.set_disk_fault(:ok)
    expect run_command("ours").stdout == printed_book
  })
}

test "a whisper that couldn't be saved isn't answered" with scenarios {
  at_home(() => {
    game = start_game(wagon_night)
    scenarios.set_disk_fault(:full)
    game.type_text("whisper lamb\n")
    expect game.wait_for_exit(1m) == 1
    expect not game.stdout().contains("lamb")
  })
}

// A memory that can't be read

test "whatever count is saved, the next night is played or the file is left alone" (drawn: Int)
    with scenarios {
  nights = each(drawn, Size.largest() - 1, Size.largest(), Size.largest() + 1)
  at_home(() => {
    saved = memory_with(nights, whispers: "")
    write_file(save_file, saved)
    run = run_command("", input: "\n")
    if 0 <= nights < Size.largest() {
      expect run.exit_code == 0 and run.stdout.contains("night {nights + 1}\n")
    } else {
      expect run.exit_code == 1 and run.stderr.contains("can't read memory.json")
      expect read_file(save_file) == saved
    }
  })
}

test "a damaged memory is reported and left alone" with scenarios {
  damaged = each(
    "",
    memory_with(nights: -1, whispers: ""),
    memory_with(nights: 72057594037927936, whispers: ""),
    memory_with(swapped: `["beast","towel"]`, whispers: ""),
    memory_with(whispers: `{"swap":["beast","towel"]}`),
    memory_with(whispers: `{"swap":["beast","dragon"]}`),
    memory_with(whispers: `{"leave_out":"linda"}`),
  )
  at_home(() => {
    write_file(save_file, damaged)
    refused = run_command("", input: "\n")
    expect refused.exit_code == 1 and refused.stdout == ""
    expect refused.stderr.contains("can't read memory.json")
    expect read_file(save_file) == damaged
    expect run_command("book").stdout == printed_book
  })
}

test "a memory with a part missing is reported and left alone" with scenarios {
  partial = each(`{}`, `{"nights":40,"endings":[]}`)
  at_home(() => {
    write_file(save_file, partial)
    for command in ["--seed 3", "ours"] {
      refused = run_command(command, input: "\n")
      expect refused.exit_code == 1 and refused.stdout == ""
      expect refused.stderr.contains("can't read memory.json")
      expect read_file(save_file) == partial
    }
  })
}

pub type Obstacle = folder | denied | link_to_itself | broken_link

// Puts something at the memory's name that can't be opened.
pub fn Obstacle.set_up(self) {
  match self {
    :folder => write_file("{save_file}/keep", "x")
    :denied => {
      write_file(save_file, memory_with(nights: 2, swapped: wagon_and_ramp))
      write_only = 0o200
      main_host().run_function(() => file_details.chmod(save_file, write_only))
    }
    :link_to_itself => link_memory_to("memory.json")
    :broken_link => link_memory_to("moved.json")
  }
}

fn link_memory_to(target: Path) {
  main_host().run_function(() => {
    io.make_folders("state/bedtime")
    file_details.make_symlink(target, save_file)
  })
}

test "a memory that can't be opened is reported and left alone" with scenarios {
  obstacle = each(Obstacle.all)
  at_home(() => {
    obstacle.set_up()
    disk_before = disk_contents()
    for command in ["ours", wagon_night] {
      refused = run_command(command, input: past_the_wagon)
      expect refused.exit_code == 1 and refused.stdout == ""
      expect refused.stderr.contains("memory.json")
    }

    expect run_command("book") == CommandResult { stdout: printed_book }
    expect disk_contents() == disk_before
  })
}

test "a save folder that's a broken link counts as missing" with scenarios {
  at_home(() => {
    main_host().run_function(() => {
      io.make_folders("state")
      file_details.make_symlink("moved", "state/bedtime")
    })

    disk_before = disk_contents()
    expect run_command("ours") == CommandResult { stdout: printed_book }
    expect run_command(wagon_night, input: past_the_wagon).exit_code == 1
    expect disk_contents() == disk_before
  })
}
