// Lines for the terminal, wrapped to fit it.
import unicode/wrapping

const width = 79

pub data Page { lines: List<Text> = [] }

fn wrapped(text: Str, columns: Int) -> List<Text> {
  wrapping.at_spaces(text, F64(columns), word => F64(word.size))
}

// Adds a paragraph that begins with `label`. Its later lines are indented to clear the label.
pub fn Page.item(edit self, label: Str, text: Str) {
  for at, row in wrapped(text, width - label.size) {
    @lines.push(if at == 0 { "{label}{row}" } else { "{" ".repeat(label.size)}{row}" })
  }
}

// Adds a paragraph with `mark` at the start of every line.
pub fn Page.marked(edit self, mark: Str, text: Str) {
  for row in wrapped(text, width - mark.size) { @lines.push("{mark}{row}") }
}

pub fn Page.say(edit self, text: Str) { @item("", text) }

pub fn Page.gap(edit self) {
  if @lines.last() != "" { @lines.push("") }
}

pub fn Page.heading(edit self, title: Str) {
  @gap()
  @lines.push("== {title} ".pad_end(width, '='))
}

// Returns "a", "a and b" or "a, b and c".
pub fn listed(items: [Text]) -> Text {
  if items.size <= 1 { return items.join("") }
  "{items[..items.size - 1].join(", ")} and {items[items.size - 1]}"
}

expect listed([]) == "" and listed(["a"]) == "a" and listed(["a", "b", "c"]) == "a, b and c"

test "a long item wraps beneath itself" {
  var page = Page {}
  page.item("1. ", "honk ".repeat(16))
  expect page.lines == ["1. {"honk ".repeat(15).trim()}", "   honk"]
}

test "a marked paragraph keeps its mark when it wraps" {
  var page = Page {}
  page.marked("> ", "honk ".repeat(16))
  expect page.lines == ["> {"honk ".repeat(15).trim()}", "> honk"]
}
