// Runs the real main on a simulated machine. This file has the helpers for that, and then the tests
// of the command line. The other tests that use them are in end_to_end/, a file for each subject.
import server/scenarios {
  CommandResult, HostProcess, becomes_true, main_host, read_file, run_command, start_command,
}

const book_bytes: [u8] = embed "../test/book.txt"
pub const printed_book: Text = book_bytes.utf8_lossy()
pub const save_file = "state/bedtime/memory.json"

pub fn at_home(scene: fn()) {
  scenarios.run(main, autostart: false, settings: ["XDG_STATE_HOME=state"], scene: scene)
}

// What's typed

pub fn enters(count: Int) -> Text { "\n".repeat(count) }

// Each reply comes after its number of Enters.
pub fn typing(replies: [(Int, Text)]) -> Text {
  replies.map(((count, reply)) => "{enters(count)}{reply}\n").join("")
}

// With this seed, Dad's first slip is "wagon", on the sixth line.
pub const wagon_night = "--seed 35"
pub const up_to_the_wagon: Text = enters(5)
pub const past_the_wagon: Text = enters(6)

// With seed 8, this corrects every slip, and stops on the line before "The end."
pub const up_to_goodnight: Text = typing([
  (13, "owl!"),
  (5, "boat!"),
  (2, "troll!"),
  (3, "mountain!"),
  (10, "dark!"),
  (9, "stars!"),
]) + enters(5)

// What's heard

// Plays a night. Returns what was printed from the story's first line on.
pub fn night_heard(seed: Int, typed: Str) -> Text {
  run = run_command("--seed {seed}", input: typed)
  expect run.exit_code == 0
  run.stdout.cut_text("Budge up.'\n\n").1 else panic("Dad never began")
}

// Plays a night and quits. Returns what was printed from the story's first line until then.
pub fn story_heard(seed: Int, typed: Str) -> Text {
  night_heard(seed, "{typed}quit\n").cut_text("\nYour eyes close first.").0
}

// A game that's left running

pub fn wait_for(game: HostProcess, text: Str) {
  expect becomes_true(1m, () => game.stdout().contains(text))
}

// Returns once Dad has printed `until`, which by default is in his first line.
pub fn start_game(arguments: Str, typed: Str = "", until: Str = "Once upon a time") -> HostProcess {
  game = start_command(arguments)
  game.type_text(typed)
  wait_for(game, until)
  game
}

pub fn kill_game(game: HostProcess) {
  game.signal(:kill)
  _ = game.wait_for_exit(1m)
}

// What's saved

// Each Str is the inside of a JSON list. With no `whispers`, it lacks that part, as older ones do.
pub fn memory_with(
  nights: Int = 1,
  swapped: Str = "",
  told: Str = "",
  endings: Str = "",
  whispers: Str? = none,
) -> Text {
  agreed = `{"swapped":[` + swapped + `],"told":[` + told + `]}`
  ear = if whispers is some(waiting) { `,"whispers":[` + waiting + "]" } else { "" }
  `{"nights":` + "{nights}" + `,"agreed":` + agreed + `,"endings":[` + endings + "]" + ear + "}"
}

pub const wagon_and_ramp = `["beast","wagon"],["light","ramp"]`

pub fn disk_contents() -> (Map<Text, List<u8>>, Map<Text, Bool>) {
  main_host().edit_disk(disk => (disk.files, disk.folders))
}

// The command line

test "the book can be read without playing" with scenarios {
  at_home(() => {
    expect run_command("book") == CommandResult { stdout: printed_book }
    expect run_command("ours") == CommandResult { stdout: printed_book }
    expect run_command("--help").stdout.contains("usage")
    expect run_command("comic").exit_code == 2
  })
}

test "the memory is in the first of the usual folders that's set" with scenarios {
  (settings, file): (List<Text>, Text) = each(
    (["XDG_STATE_HOME=state", "LOCALAPPDATA=local", "HOME=home"], save_file),
    (["LOCALAPPDATA=local", "HOME=home"], "local/bedtime/memory.json"),
    (["HOME=home"], "home/.local/state/bedtime/memory.json"),
  )
  scenarios.run(main, autostart: false, settings: settings, scene: () => {
    expect run_command(wagon_night, input: past_the_wagon).exit_code == 0
    expect (read_file(file) else "").contains("wagon")
  })
}
