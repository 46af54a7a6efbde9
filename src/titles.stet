// Splits a title into its parts.
import ./names

// A dash, a colon, a bar or a bracket ends a part.
pub fn segments_of(title: Str) -> List<Text> { parts_of(title).map(part => copy part.text) }

pub data Part { text: Text, is_bracketed: Bool }

pub fn parts_of(title: Str) -> List<Part> {
  var marked = names.tidy(title)
  for mark in [" - ", " -- ", "–", "—", ": ", "•", "·"] { marked = marked.replace(mark, "|") }
  var parts = List<Part>(), at = 0, depth = 0
  for text in marked.split_in(part_ends) {
    if not text.is_blank() {
      parts.push(Part { text: text.trim(), is_bracketed: depth > 0 })
    }

    at += text.size + 1
    if marked.get(at - 1) is some('(' | '[') { depth += 1 }
    if marked.get(at - 1) is some(')' | ']') and depth > 0 { depth -= 1 }
  }

  parts
}

const part_ends = ascii_set("|()[]*")
