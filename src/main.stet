// The command itself, which is the only part that reads or prints.
import cli
import io
import system
import ./game { Game, paragraph }
import ./jam
import ./mosaic { Paint }
import ./narrator

// Cross the greatest traffic jam in the desert, by tempting camels with dates.
data Options {
  seed: Int?,    // the jam to play; without it, a new one is drawn
  colour: Bool,  // use colour, even if the output isn't a terminal
  plain: Bool,   // use no colour
} where not (colour and plain), "--colour and --plain contradict each other"

Options is cli.Cli { seed as "SEED" }

// A seed that's drawn for you is short enough to pass to a friend.
const drawn_seeds = 1_000_000

fn choose_paint(options: Options) -> Paint {
  is_welcome = Terminal.is_terminal(:output) and Env.get("NO_COLOR") is none
  if options.colour or (is_welcome and not options.plain) { :coloured } else { :plain }
}

fn print_all(lines: [Text]) {
  for line in lines { Console.print(line) }
}

fn main() -> u8 {
  // So the claims about fair jams hold of every one that's played.
  claim before Game.new(start, _, _) { start.is_fair() }

  options = cli.read<Options>("majesty") catch e { return cli.report(e) }
  seed = options.seed else Random.below(drawn_seeds)

  // The opening comes first, so that there's something to read while the jam is built.
  Console.print("HER MAJESTY BLOCKS THE PUMP (jam {seed})")
  for text in narrator.opening { print_all(paragraph(text)) }
  var game = Game.new(jam.generate(seed).start, seed, choose_paint(options))
  print_all(game.view())

  var input = io.stdin()
  while not game.has_quit {
    read_line = input.read_line() catch e { return io.report(1, "majesty: {e}") }
    line = read_line else break
    print_all(game.respond(line.utf8_lossy()))
  }

  0
}
