// Checks that each example in the README is, word for word, code that's tested, and that the output
// which it shows is what a test expects.

import io

const copies: List<Path> = [
  "demo/tour/main.stet",
  "demo/report/main.stet",
  "tests/readme_change_schedule.tests",
]

fn blocks(readme: Str, language: Str) -> List<Text> {
  readme.split_text("```{language}\n").list()[1..].map(section => "{section.cut_text("```").0}")
}

fn main() {
  tested = copies.map(path => io.read_text(path))
  readme = io.read_text("README.md").replace("local/recurring", "recurring")
  for example in blocks(readme, "stet") {
    if not tested.any(code => code.contains(example)) { panic("nothing tests {example}") }
  }

  [output] = blocks(readme, "text") else panic("the README should show one example's output")
  expected = output.lines().map(line => "    \"{line}\",\n").join("")
  if not io.read_text("demo/tour/main.tests").contains("[\n{expected}  ]") {
    panic("nothing tests {output}")
  }
}
