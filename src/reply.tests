import ./version { Passage }
import ./whisper { spelling }

test understand {
  "think"       => :think
  "Hints"       => :hints
  "hint"        => :hints
  " ours "      => :ours
  "BOOK!"       => :book
  "help"        => :help
  "?"           => :help
  "q"           => :quit
  "exit"        => :quit
  "Goodnight."  => :quit
  "good night"  => :quit
  "\r"          => :listen
  "!"           => :object
  "no book"     => :object
  "again"       => :again
  " AGAIN!!"    => :again
  "Again…"      => :again
  "again?"      => :object
  "not again!"  => :object
  "again again" => :object
}

test "capitals, marks and articles make no difference to a whisper" {
  typed = each(
    "whisper moose",
    "Whisper: a MOOSE!",
    "  (whisper)…“the moose”\r",
    "whisper—an moose 🤫",
    "a whisper: moose",
  )
  expect whisper_in(typed) == :asks_for(:swap(:hero, "moose"))
}

test "a story word can gain or lose an s" {
  expect whisper_in("whisper sock") == :asks_for(:swap(:hoard, "socks"))
  expect whisper_in("whisper lambs") == :asks_for(:swap(:light, "lamb"))
}

test "a line's name puts it in, and with 'no' leaves it out" {
  (name, line): (Text, Passage) = each(
    ("food", :packing),
    ("light", :lighting),
    ("scarf", :scarf),
    ("please", :advice),
    ("mat", :mat),
    ("teeth", :teeth),
    ("linda", :linda),
    ("printer", :printer),
    ("gary", :gary),
    ("bus", :bus),
  )
  expect whisper_in("whisper the {name}") == :asks_for(:put_in(line))
  expect whisper_in("whisper no {name}") == :asks_for(:leave_out(line))
}

test "every change can be whispered as it's shown" {
  for change in version.all_changes {
    expect whisper_in("whisper {spelling(change)}") == :asks_for(change)
  }
}

test "a whisper may have nothing in it" {
  expect whisper_in(each("whisper", "WHISPER?", "whisper the...")) == :nothing
}

test "a whisper has to ask for just one slip" {
  rest = each(
    "aardvark",
    "no",
    "no lamp",
    "lamb pug",
    "lamb lamb",
    "lamb please",
    "scarf no",
    "not scarf",
    "no no scarf",
    "no scarf mat",
    "granny",
    "mats",
    "whisper",
    "quit",
    "42",
  )
  expect whisper_in("whisper {rest}") == :unclear
}

test "a reply is only a whisper if that's its first word" {
  typed = each("", "the", "lamb", "no, whisper lamb", "whispered", "whispers lamb", "whisperlamb")
  expect whisper_in(typed) is none
}
