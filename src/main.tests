// These tests run the real main on a simulated machine.
import server/scenarios { run_command }

fn with_game(scene: fn()) { scenarios.run(main, autostart: false, scene) }

test "the map is coloured only if that's wanted" with scenarios {
  with_game(() => {
    expect not run_command("3").stdout.contains("\u{1b}")
    expect run_command("3 --colour").stdout.contains("\u{1b}[")
  })
}

test "a bad command line is refused" with scenarios {
  with_game(() => {
    expect run_command("camel").exit_code == 2
    expect run_command("--colour --plain").exit_code == 2
    expect run_command("--help").stdout.contains("SEED")
  })
}
