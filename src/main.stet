import cli
import io
import system
import ./back
import ./explanation
import ./front
import ./frozen/deck { Dealer }
import ./key
import ./own { Refusal, Sheet }
import ./pie { Pie }
import ./puzzle { Puzzle }
import ./region_map

type Positive = Int where it >= 1, "has to be at least 1"
type First = Int where 1 <= it <= 9999, "has to be from 1 to 9999"
type Shape = square | hexagon | both

// Makes "What fraction is shaded?" cards as SVG files, and prints their answer key.
data Options {
  count: Positive?,     // how many cards to make (6 by default)
  first: First = 1,     // the number of the first card
  steps: Positive = 3,  // the most steps that an explanation may take
  shape: Shape?,        // the shape of the pies (both by default)
  seed: Int?,           // makes the same cards again (a random one by default)
  figures: cli.File?,   // makes your own figures, one a line, such as: square A-C B-CD1/2 shade 4
  lines: Bool,          // gives each card's line in the key
  out: cli.File?,       // the folder to save the cards in (cards by default)
}
  where figures is none or (count is none and shape is none and seed is none),
    "--figures can't go with --count, --shape or --seed"

Options is cli.Cli {
  count as "-n --count", shape as "--shape", figures as "--figures FILE", out as "-o --out FOLDER"
}

type BadFile = unreadable(io.Error) | no_figures
type RanOut { made: Int, pie: Pie }

// `made` is how many cards the run has made so far.
fn pie_for(shape: Shape, made: Int) -> Pie {
  match shape {
    :square => :square
    :hexagon => :hexagon
    :both => if made % 2 == 0 { :square } else { :hexagon }
  }
}

fn run(options: Options) {
  // A run reads nothing but the figures, and removes nothing.
  claim never uses files except [io.read, io.make_folders, io.lock, io.save]
  claim io.read.calls.size <= if options.figures is none { 0 } else { 1 }

  // A file that's refused leaves nothing behind, not even a folder, and prints no key.
  claim before io.make_folders(_) { options.figures is none or read_figures returned _ }
  claim before io.save(_, _) { options.figures is none or read_figures returned _ }
  claim before Console.print(_) { options.figures is none or read_figures returned _ }

  // My own figures are numbered from --first too.
  claim before save_own(_, first, _, _) { first == options.first }

  var mine: List<Sheet>? = none
  if options.figures is some(file) { mine = read_figures(file.path(), options.steps) }

  folder: Path = options.out?.path() else "cards"
  io.make_folders(folder)

  // Runs into one folder take turns, or a card could get a side from each.
  _lock = io.lock("{folder}/")
  if mine is some(sheets) {
    save_own(sheets, options.first, folder, options.lines)
  } else {
    make_cards(options, folder)
  }
}

fn make_cards(options: Options, folder: Path) uses Random, Console, files {
  // Chance only picks a seed that wasn't given, and nothing else from outside reaches the cards.
  claim Random.below.calls.size <= if options.seed is none { 1 } else { 0 }
  claim never uses Random except [Random.below]
  claim never uses files except [io.save]

  // Wherever the numbers start, the shapes take the same turns.
  claim before Dealer.deal(_, pie) {
    pie == pie_for(options.shape else :both, Dealer.deal.calls.size)
  }

  // The key counts up from --first, and each card was just saved under the same number.
  claim before key.entry(number, puzzle, _) {
    number == options.first + entries_in_key() and was_just_saved(number, puzzle)
  }

  seed = options.seed else Random.below(1_000_000)
  steps = min(options.steps, explanation.longest)
  count = options.count else 6
  shape = options.shape else :both
  var dealer = Dealer(seed, steps)
  Console.print("Seed {seed}\n")
  for made in 0..count {
    pie = pie_for(shape, made)
    puzzle = dealer.deal(pie) else fail RanOut { made, pie }
    number = options.first + made

    // This has all that decides the card, so no other card has the same. The number only says which
    // of the seed's cards it is if you know where the run began.
    var footer = "Card {number} · seed {seed} · steps {steps} · shape {shape}"
    if options.first != 1 { footer += " · first {options.first}" }
    save_card(folder, padded(number, options.first, count), puzzle, footer)
    Console.print(key.entry(number, puzzle, has_line: options.lines))
  }
}

fn read_figures(path: Path, max_steps: Int) -> List<Sheet> {
  contents = io.read(path) catch e { fail BadFile.unreadable(e) }

  // A stray byte makes just its own line wrong, and does no harm in a comment.
  sheets = own.make_all(contents.utf8_lossy(), max_steps)
  if sheets.is_empty() { fail BadFile.no_figures }
  sheets
}

spec fn entries_in_key() -> Int { key.entry.calls.size + key.map_entry.calls.size }

spec fn was_just_saved(number: Int, puzzle: Puzzle) -> Bool {
  last save_card(_, digits, saved, footer) returned _
    and saved == puzzle
    and last padded(number) returned name
    and name == digits
    and footer.starts_with("Card {number} · ")
}

fn save_own(sheets: [Sheet], first: First, folder: Path, has_lines: Bool) uses Console, files {
  claim never uses files except [io.save]

  // Cards and maps count up together.
  claim before key.entry(number, puzzle, _) {
    number == first + entries_in_key() and was_just_saved(number, puzzle)
  }

  claim before key.map_entry(number, _, _) { number == first + entries_in_key() }

  for index, sheet in sheets {
    number = first + index
    digits = padded(number, first, sheets.size)
    match sheet {
      :card(puzzle) => {
        footer = "Card {number} · {own.code(puzzle.sliced.figure, puzzle.shaded)}"
        save_card(folder, digits, puzzle, footer)
        Console.print(key.entry(number, puzzle, has_line: has_lines))
      }
      :map(sliced, listings) => {
        footer = "Map {number} · {own.code(sliced.figure, shaded: 0)}"
        io.save("{folder}/map-{digits}.svg", region_map.draw(sliced, footer))
        Console.print(key.map_entry(number, sliced.figure.pie, listings))
      }
    }
  }
}

// All the file names of a run have as many digits, so that they sort in order.
fn padded(number: Int, first: First, count: Int) -> Text {
  last = i128(first) + count - 1  // --count may be as large as an Int gets.
  number.zero_pad(max("{last}".size, 2))
}

fn save_card(folder: Path, digits: Str, puzzle: Puzzle, footer: Str) {
  // Any old answer goes first, so that a run that's stopped can't leave it behind a new front.
  io.save("{folder}/card-{digits}-back.svg", back.unfinished(footer))
  io.save("{folder}/card-{digits}-front.svg", front.draw(puzzle, footer))
  io.save("{folder}/card-{digits}-back.svg", back.draw(puzzle, footer))
}

fn report_refusals(refusals: [Refusal]) -> u8 {
  for refusal in refusals {
    Log.line("shaded: line {refusal.line}: {system.unquoted_line(refusal.reason)}")
  }

  if refusals.any(refusal => refusal.is_wrong) { 2 } else { 1 }
}

fn read_options() -> Options {
  options = cli.read<Options>("shaded", reject_repeats: true)

  // That only covers the options that take a value.
  if Env.args().count(argument => argument == "--lines") > 1 {
    fail cli.invalid("shaded", "--lines was given twice")
  }

  options
}

fn main() -> u8 {
  options = read_options() catch e { return cli.report(e) }
  run(options) catch e {
    return match e {
      RanOut { made, pie } => {
        io.report(1, "shaded: stopped after {made} cards, as no new {pie} puzzle turned up")
      }
      own.Refused { refusals } => report_refusals(refusals)
      BadFile(:unreadable(reason)) => io.report(2, "shaded: {reason}")
      BadFile(:no_figures) => io.report(2, "shaded: the file has no figures")
      io.Error(reason) => io.report(3, "shaded: {reason}")
    }
  }

  0
}
