// Takes out the words that name no act in a festival's title, such as a notice's reason.
import ./names

// `parts` has the words of each part of a title. `is_notice` means that its row says that the show
// is off or has moved, which the title itself may not.
pub fn removed_from(parts: [List<Text>], is_notice: Bool) -> List<List<Text>> {
  has_reason = is_notice or parts.any(words => words.any(word => is_notice_word(word)))
  var kept = List<List<Text>>(), is_after_notice = false
  for part in parts {
    words = if has_reason { without_reason(part) } else { part[..] }
    var own = List<Text>(), at = 0
    while at < words.size {
      size = aside_size(words[at..], is_after_notice)
      if size == 0 { own.push(words[at]) }
      if is_notice_word(words[at]) { is_after_notice = true }
      at += max(size, 1)
    }

    kept.push(own)
  }

  kept
}

fn is_notice_word(word: Str) -> Bool {
  word is "canceled" | "cancelled" | "postponed" | "rescheduled" | "moved"
}

const reasons: [Str; 2] = ["due to", "because of"]

fn without_reason(words: [Text]) -> [Text] {
  words[..reasons.filter_map(reason => names.find_phrase(words, reason)).min() else words.size]
}

// How many of the first words are an aside.
fn aside_size(words: [Text], is_after_notice: Bool) -> Size {
  match words {
    ["event", next, ..] if is_notice_word(next) => 1
    ["indefinitely", ..] if is_after_notice => 1
    ["until", "further", "notice", ..] if is_after_notice => 3
    ["rain", "or", "shine", "music" | "festival" | "fest", ..] => 0  // That's the festival's name.
    ["rain", "or", "shine", ..] => 3
    else => 0
  }
}
