// These tests run the real main on a simulated machine.
import server/scenarios {
  becomes_true, check_all_or_nothing, check_concurrent, read_file, run_command, start_command,
  write_file,
}
import tasks
import ./fixtures { short_journey }
import ./history { History }

fn with_game(scene: fn()) { scenarios.run(main, autostart: false, scene) }

test "the map is coloured only if that's wanted" with scenarios {
  with_game(() => {
    expect not run_command("3").stdout.contains("\u{1b}")
    expect run_command("3 --colour").stdout.contains("\u{1b}[")
  })
}

test "a bad command line is refused" with scenarios {
  with_game(() => {
    expect run_command("camel").exit_code == 2
    expect run_command("--colour --plain").exit_code == 2
    expect run_command("--help").stdout.contains("SEED")
  })
}

test "the game reads lines until it's told to quit, whatever bytes they hold" with scenarios {
  with_game(() => {
    played = run_command("3", input: concat([[0xff], "\r\nundo\r\nquit\nhelp\n"]))
    expect played.exit_code == 0 and played.stderr == ""
    expect played.stdout.contains("Nobody here knows")
      and played.stdout.contains("nothing to take back")
    expect played.stdout.ends_with("tries the horn again.\n")
  })
}

// This also notices a change that would give old seeds new jams.
test "jam 3 can be won, starting as README.md does" with scenarios {
  with_game(() => {
    played = run_command("3", input: """
      offer
      h7 offer
      undo 2
      h7 offer A f7 offer I gate
      h7 offer B i4 offer A h4 offer A f6 offer E gate
      g6 offer B f2 offer A e1 offer C e5 offer B g2 offer D pump
      offer
      """)
    expect played.exit_code == 0 and played.stdout.contains("THE END")
  })
}

test "both kinds of help explain saving and renaming" with scenarios {
  with_game(() => {
    for help in [run_command("--help").stdout, "{narrator.help}"] {
      expect help.contains("save as") and help.contains("--resume") and help.contains("rename")
    }
  })
}

test "a resume takes a good name, and no seed" with scenarios {
  with_game(() => {
    write_file("tea.chronicle", "jam 4\n")
    for arguments in ["--resume tea 4", "--resume", "--resume=", "--resume ../tea", "--resume 4"] {
      refused = run_command(arguments)
      expect (arguments, refused.exit_code, refused.stdout) == (arguments, 2, "")
    }

    expect read_file("tea.chronicle") == "jam 4\n"
  })
}

test "a file that's missing or unreadable is named, and nothing else is printed" with scenarios {
  with_game(() => {
    write_file("folder.chronicle/inside", "")
    write_file("empty.chronicle", "")
    for name in ["missing", "folder", "empty"] {
      refused = run_command("--resume {name}")
      expect refused.exit_code == 1 and refused.stdout == ""
      expect refused.stderr.contains("{name}.chronicle")
    }
  })
}

test "quit or the end of input tries a failed update once more" with scenarios {
  set_time_limit(120s)
  with_game(() => {
    write_file("tea.chronicle", "jam 4\n")
    player = start_command("--resume tea")
    expect becomes_true(1s, () => player.stdout().contains("You are at a5"))
    io.remove("tea.chronicle")
    io.make_folders("tea.chronicle")
    player.type_text("h2\n")
    not_saved = "\nNot saved: the scribes could not write tea.\n"
    expect becomes_true(1s, () => player.stdout().ends_with(not_saved))

    var expected = player.stdout()
    is_put_back = each(true, false)
    if is_put_back {
      io.remove("tea.chronicle")
      write_file("tea.chronicle", "jam 4\n")
    }

    if each(true, false) {
      player.type_text("quit\n")
      expected.add("\nYou take your leave. Behind you, someone tries the horn again.\n")
    } else {
      player.close_input()
    }

    expect player.wait_for_exit(1s) == 0
    if is_put_back {
      expect player.stdout() == expected and read_file("tea.chronicle") == "jam 4\nh2\n"
    } else {
      expect player.stdout() == expected + not_saved
    }
  })
}

// The tests below run a game hundreds of times, so this stands in for main, with a jam that's
// already built. It resumes the game that's named, if any, plays a line, and fails if that isn't
// saved.
fn short_main() -> u8 {
  reply = play_short_jam() catch _ { return io.report(2, "a read failed") }
  if reply.any(line => line.contains("another chronicle")) { return io.report(1, "overtaken") }
  if reply.any(line => line.starts_with("Not saved")) { io.report(1, "a write failed") } else { 0 }
}

fn play_short_jam() -> List<Text> {
  var scribes = Scribes.new(), history = History.new(short_journey())
  if Env.args() is [word] and Name.of(word) is some(name) {
    history = scroll.read(scribes.open(name)).replay(short_journey())
  }

  var game = Game.resume(history, 1, :plain, scribes)
  game.respond(io.read_stdin().utf8_lossy())
}

test "a kill, a power cut or a failing disk leaves the old file or the new one" with scenarios {
  scenarios.run(short_main, autostart: false, () => {
    write_file("tea.chronicle", "jam 1\nnorth\n")
    check_all_or_nothing("tea", input: each("undo a7 offer", "save as coffee"))
  })
}

test "of two games that take one name at once, just one gets it" with scenarios {
  scenarios.run(short_main, autostart: false, () => {
    check_concurrent("", "", first_input: "n save as tea", second_input: "s save as tea")
  })
}

test "of two games that update one file at once, neither loses the other's move" with scenarios {
  scenarios.run(short_main, autostart: false, () => {
    write_file("tea.chronicle", "jam 1\n")
    check_concurrent("tea", "tea", busy: ["overtaken"], first_input: "n", second_input: "s")
  })
}

test "whatever fails during a rename, one name or both have the whole game" with scenarios {
  scenarios.run(short_main, autostart: false, () => {
    write_file("tea.chronicle", "jam 1\n")
    renamed = simulate(() => run_command("tea", input: "rename mint"))
    files = [read_file("tea.chronicle"), read_file("mint.chronicle")].filter_map(text => text)
    expect not files.is_empty() and files.all(text => text == "jam 1\n")
    if renamed.exit_code == 0 { expect read_file("mint.chronicle") is not none }
  })
}

test "of two games that rename to one name at once, the loser keeps its file" with scenarios {
  scenarios.run(short_main, autostart: false, () => {
    write_file("tea.chronicle", "jam 1\nnorth\n")
    write_file("coffee.chronicle", "jam 1\nsouth\n")
    check_concurrent("tea", "coffee", first_input: "rename mint", second_input: "rename mint")
  })
}

test "a rename never removes a move that another game is saving" with scenarios {
  scenarios.run(short_main, autostart: false, () => {
    write_file("tea.chronicle", "jam 1\n")
    lines = ["rename mint", "n"]
    played = simulate(only: [], () => tasks.map_index(2, i => run_command("tea", input: lines[i])))
    expect played[0].exit_code == 0
    tea = read_file("tea.chronicle")
    mint = read_file("mint.chronicle")
    if played[1].exit_code != 0 {
      expect tea is none and mint == "jam 1\n"  // The other game found no file to resume.
    } else if tea is none {
      expect mint == "jam 1\nnorth\n"  // The move was saved before the renaming game began.
    } else {
      expect tea == "jam 1\nnorth\n" and mint == "jam 1\n"
    }
  })
}
