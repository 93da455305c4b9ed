// These tests run the real main on a simulated machine.
import server/scenarios { run_command }

fn with_game(scene: fn()) { scenarios.run(main, autostart: false, scene) }

test "the map is coloured only if that's wanted" with scenarios {
  with_game(() => {
    expect not run_command("3").stdout.contains("\u{1b}")
    expect run_command("3 --colour").stdout.contains("\u{1b}[")
  })
}

test "a bad command line is refused" with scenarios {
  with_game(() => {
    expect run_command("camel").exit_code == 2
    expect run_command("--colour --plain").exit_code == 2
    expect run_command("--help").stdout.contains("SEED")
  })
}

test "the game reads lines until it's told to quit, whatever bytes they hold" with scenarios {
  with_game(() => {
    played = run_command("3", input: concat([[0xff], "\r\nundo\r\nquit\nhelp\n"]))
    expect played.exit_code == 0 and played.stderr == ""
    expect played.stdout.contains("Nobody here knows")
      and played.stdout.contains("nothing to take back")
    expect played.stdout.ends_with("tries the horn again.\n")
  })
}

// This also notices a change that would give old seeds new jams.
test "jam 3 can be won, starting as README.md does" with scenarios {
  with_game(() => {
    played = run_command("3", input: """
      offer
      h7 offer
      undo 2
      h7 offer A f7 offer I gate
      h7 offer B i4 offer A h4 offer A f6 offer E gate
      g6 offer B f2 offer A e1 offer C e5 offer B g2 offer D pump
      offer
      """)
    expect played.exit_code == 0 and played.stdout.contains("THE END")
  })
}
