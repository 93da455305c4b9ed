// The command itself, which is the only part that reads input or prints.
import cli
import io
import system
import ./game { Game, paragraph }
import ./jam
import ./mosaic { Paint }
import ./narrator
import ./scribes { Name, Scribes }
import ./scroll { BadLine }

// Cross the greatest traffic jam in the desert, by tempting camels with dates.
// To keep a game, type save, or save as NAME. From then on, each move is saved to
// NAME.chronicle in the current folder. To change its name, type rename NAME.
data Options {
  seed: Int?,     // the jam to play; without it, a new one is drawn
  resume: Name?,  // take up the game that was saved as NAME
  colour: Bool,   // use colour, even if the output isn't a terminal
  plain: Bool,    // use no colour
}
  where not (colour and plain), "--colour and --plain contradict each other",
    seed is none or resume is none, "--resume takes no SEED, since a saved game has its own"

Options is cli.Cli { seed as "SEED", resume as "--resume NAME" }

// A seed that's drawn for you is short enough to pass to a friend.
const drawn_seeds = 1_000_000

fn choose_paint(options: Options) -> Paint {
  is_welcome = Terminal.is_terminal(:output) and Env.get("NO_COLOR") is none
  if options.colour or (is_welcome and not options.plain) { :coloured } else { :plain }
}

fn print_all(lines: [Text]) {
  for line in lines { Console.print(line) }
}

fn print_title(seed: Int) { Console.print("HER MAJESTY BLOCKS THE PUMP (jam {seed})") }

fn begin(seed: Int, paint: Paint) -> Game {
  // The opening comes first, so that there's something to read while the jam is built.
  print_title(seed)
  for text in narrator.opening { print_all(paragraph(text)) }
  Game.new(jam.generate(seed).start, seed, paint)
}

// It prints nothing unless the whole file is good.
fn resume(name: Name, paint: Paint) -> Game {
  var scribes = Scribes.new()
  saved = scroll.read(scribes.open(name))
  history = saved.replay(jam.generate(saved.seed).start)

  print_title(saved.seed)
  print_all(paragraph(narrator.taken_up(name, history.deeds.size)))
  Game.resume(history, saved.seed, paint, scribes)
}

fn main() -> u8 {
  // So the claims about fair jams hold of every one that's played.
  claim before Game.new(start, _, _) { start.is_fair() }
  claim before Game.resume(history, _, _, _) { history.now.is_fair() }

  // However play ends, a failed update gets its last try, and no line is played after that.
  claim Game.respond never called or Game.leave called
  claim before Game.respond(_, _) { Game.leave never called }

  options = cli.read<Options>("majesty") catch e { return cli.report(e) }
  paint = choose_paint(options)
  var game = if options.resume is some(name) {
    resume(name, paint) catch e {
      return match e {
        io.Error(reason) => io.report(1, "majesty: {reason}")
        BadLine(line) =>
          io.report(1, "majesty: {name.file()}: line {line.number}: {line.flaw.message}")
      }
    }
  } else {
    begin(options.seed else Random.below(drawn_seeds), paint)
  }

  print_all(game.view())

  var input = io.stdin()
  while not game.has_quit {
    read_line = input.read_line() catch e {
      print_all(game.leave())
      return io.report(1, "majesty: {e}")
    }

    print_all(if read_line is some(line) { game.respond(line.utf8_lossy()) } else { game.leave() })
  }

  0
}
