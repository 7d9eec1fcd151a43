// Lines for the terminal, wrapped to fit it.
import unicode/wrapping

const width = 79

pub data Page { lines: List<Text> = [] }

// Adds a paragraph that begins with `label`. Its later lines are indented to clear the label.
pub fn Page.item(edit self, label: Str, text: Str) {
  rows = wrapping.at_spaces(text, F64(width - label.size), word => F64(word.size))
  for at, row in rows {
    @lines.push(if at == 0 { "{label}{row}" } else { "{" ".repeat(label.size)}{row}" })
  }
}

pub fn Page.say(edit self, text: Str) { @item("", text) }

pub fn Page.gap(edit self) {
  if @lines.last() != "" { @lines.push("") }
}

pub fn Page.heading(edit self, title: Str) {
  @gap()
  @lines.push("== {title} ".pad_end(width, '='))
}

// Returns "a", "a and b" or "a, b and c".
pub fn listed(items: [Text]) -> Text {
  if items.size <= 1 { return items.join("") }
  "{items[..items.size - 1].join(", ")} and {items[items.size - 1]}"
}

expect listed([]) == "" and listed(["a"]) == "a" and listed(["a", "b", "c"]) == "a, b and c"

test "a long item wraps beneath itself" {
  var page = Page {}
  page.item("1. ", "honk ".repeat(16))
  expect page.lines == ["1. {"honk ".repeat(15).trim()}", "   honk"]
}
