// Parts a cell for a time by the words "show" and "doors". when.stet reads the times in each part.
import ./names

// `show` is the text that has the listing's own time. Both are in lower case.
pub data Labeled { show: Text, doors: Doors }

// With :only, the listing's own time is the doors'. Otherwise theirs is the first or the last time
// in some text.
pub type Doors = unsaid | only | first_in(Text) | last_in(Text)

// What may stand between a label and its time.
pub const filler = ascii_set(" :,/@()")

pub fn Labeled.new(cell: Str) -> Labeled {
  lower = with_labels_first(names.tidy(cell).lower_ascii().replace("[", "(").replace("]", ")"))
  after_show = lower.cut_text("show").1
  show = (after_show else lower.trim_prefix("doors")).cut_text("doors").0
  (before, some(after)) = lower.cut_text("door") else return Labeled { show, doors: :unsaid }
  rest = after.trim_prefix("s").cut_text("show").0.trim_chars(filler)

  // Only "doors" has been put first, so the word still follows its time in "6pm door / show 9pm".
  follows_time = gives_no_time(rest)
  is_only_doors = after_show is none and (before.is_empty() or follows_time)
  doors: Doors = if is_only_doors {
    :only
  } else if follows_time {
    :last_in(before)
  } else {
    :first_in(rest)
  }

  Labeled { show, doors }
}

fn gives_no_time(after_label: Str) -> Bool { after_label.trim_chars(filler) is "" | "open" }

const labels: [Str; 2] = ["show", "doors"]
const between_labeled = ascii_set(",/()")
const before_label = ascii_set(" :()")

// Turns "9pm show, 7pm doors" into "show 9pm doors 7pm". It works back from the end, where a label
// that nothing follows has to be for the time before it.
fn with_labels_first(lower: Str) -> Text {
  var rest = lower, turned = ""
  while cut_at_last_label(rest) is some((before, label, after)) {
    if not gives_no_time(after) {
      turned = "{label}{after}{turned}"
      rest = before
      continue
    }

    lead = before.trim_chars(before_label)
    piece = lead.split_in(between_labeled).last() else lead
    time = cut_at_last_label(piece)?.2 else piece
    rest = lead[..lead.size - time.size]

    // "7pm / 10pm show" is two shows, and not the second alone.
    if label == "show" and not rest.is_empty() and not rest.contains("door") { return copy lower }
    turned = " {label} {time} {turned}"
  }

  "{rest}{turned}".trim()
}

fn cut_at_last_label(text: Str) -> (Str, Str, Str)? {
  cuts = labels.filter_map(label => {
    (before, after) = text.cut_last_text(label)
    (before, label, try after)
  })

  try cuts.max_by(cut => cut.0.size)
}
