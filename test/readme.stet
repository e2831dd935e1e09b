// Checks that each example in the README is, word for word, code that's tested.

import io

const copies: List<Path> = ["demo/report/main.stet", "tests/readme_change_schedule.tests"]

fn main() {
  tested = copies.map(path => io.read_text(path))
  readme = io.read_text("README.md").replace("local/recurring", "recurring")
  for section in readme.split_text("```stet\n").list()[1..] {
    example = section.cut_text("```").0
    if not tested.any(code => code.contains(example)) { panic("nothing tests {example}") }
  }
}
