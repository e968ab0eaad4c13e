// The tests in runs/ run the real main on a simulated machine, with these helpers.
import server/scenarios { read_file, run_command, write_file }

pub fn with_tool(scene: fn()) { scenarios.run(main, autostart: false, scene) }

pub fn run_figures(text: Str, options: Str = "") -> scenarios.CommandResult {
  write_file("mine.txt", text)
  run_command("--figures mine.txt {options}")
}

// A file is named without its ending, as in "card-01-front" or "map-100".
fn contents(name: Str, folder: Str) -> Text? { read_file("{folder}/{name}.svg") }

pub fn is_saved(name: Str) -> Bool { contents(name, "cards") is not none }

pub fn saved(name: Str, folder: Str = "cards") -> Text {
  contents(name, folder) else panic("{name} wasn't saved in {folder}")
}

// The front and then the back of each card, given its number as it's written in the file names.
pub fn sides(numbers: [Str], folder: Str = "cards") -> List<Text> {
  numbers.flat_map(number => ["front", "back"].map(side => saved("card-{number}-{side}", folder)))
}

pub fn foot_of(side: Str) -> Text {
  line = side.lines().last_where(each_line => each_line.starts_with("<text")) else panic("no text")
  (line.cut('>').1 else panic("no tag")).trim_suffix("</text>")
}

// A side of a card without its foot.
pub fn above_foot(side: Str) -> Text { side.replace(foot_of(side), "") }

test padded {
  1, 1, 1                     => "01"
  1, 1, 99                    => "01"
  1, 1, 100                   => "001"
  98, 98, 2                   => "98"
  98, 98, 3                   => "098"
  9999, 9999, 1               => "9999"
  9999, 9999, 2               => "09999"
  9999, 9999, Int.max_value() => "0000000000000009999"
}
