// These tests run the real main on a simulated machine.
import server/scenarios { CommandResult, run_command }

const book_bytes: [u8] = embed "../test/book.txt"
const printed_book: Text = book_bytes.utf8_lossy()

fn at_home(scene: fn()) { scenarios.run(main, autostart: false, scene: scene) }

test "the book can be read without playing" with scenarios {
  at_home(() => {
    expect run_command("book") == CommandResult { stdout: printed_book }
    expect run_command("--help").stdout.contains("usage")
    expect run_command("comic").exit_code == 2
  })
}
