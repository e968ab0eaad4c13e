import cli
import io
import ./back
import ./deck { Dealer }
import ./explanation
import ./front
import ./key
import ./pie { Pie }

type Positive = Int where it >= 1, "has to be at least 1"
type Shape = square | hexagon | both

// Makes "What fraction is shaded?" cards as SVG files, and prints their answer key.
data Options {
  count: Positive = 6,   // how many cards to make
  steps: Positive = 3,   // the most steps that an explanation may take
  shape: Shape = :both,  // the shape of the pies
  seed: Int?,            // makes the same cards again (a random one by default)
  lines: Bool,           // give each card's figure in the key, as a line
  out: cli.File?,        // the folder to save the cards in (cards by default)
}

Options is cli.Cli {
  count as "-n --count", shape as "--shape", out as "-o --out FOLDER"
}

type RanOut { made: Int, pie: Pie }

fn pie_for(shape: Shape, number: Int) -> Pie {
  match shape {
    :square => :square
    :hexagon => :hexagon
    :both => if number % 2 == 1 { :square } else { :hexagon }
  }
}

fn run(options: Options) {
  // A run reads no old cards, and removes nothing.
  claim never uses files except [io.make_folders, io.lock, io.save]

  folder: Path = options.out?.path() else "cards"
  io.make_folders(folder)

  // Runs into one folder take turns, or a card could get a side from each.
  _lock = io.lock("{folder}/")
  make_cards(options, folder)
}

fn make_cards(options: Options, folder: Path) uses Random, Console, files {
  // Chance only picks a seed that wasn't given, and nothing else from outside reaches the cards.
  claim Random.below.calls.size <= if options.seed is none { 1 } else { 0 }
  claim never uses Random except [Random.below]
  claim never uses files except [io.save]

  seed = options.seed else Random.below(1_000_000)
  steps = min(options.steps, explanation.longest)
  var dealer = Dealer(seed, steps)
  Console.print("Seed {seed}\n")
  digits = max("{options.count}".size, 2)
  for number in 1..=options.count {
    pie = pie_for(options.shape, number)
    puzzle = dealer.deal(pie) else fail RanOut { made: number - 1, pie }
    name = "card-{number.zero_pad(digits)}"

    // This has all that decides the card, so no other card has the same.
    footer = "Card {number} · seed {seed} · steps {steps} · shape {options.shape}"

    // Any old answer goes first, so that a run that's stopped can't leave it behind a new front.
    io.save("{folder}/{name}-back.svg", back.unfinished(footer))
    io.save("{folder}/{name}-front.svg", front.draw(puzzle, footer))
    io.save("{folder}/{name}-back.svg", back.draw(puzzle, footer))
    Console.print(key.entry(number, puzzle, has_line: options.lines))
  }
}

fn main() -> u8 {
  options = cli.read<Options>("shaded") catch e { return cli.report(e) }
  run(options) catch e {
    return match e {
      RanOut { made, pie } => {
        io.report(1, "shaded: stopped after {made} cards, as no new {pie} puzzle turned up")
      }
      io.Error(reason) => io.report(3, "shaded: {reason}")
    }
  }

  0
}
