// Names, tags and kinds are for people, so they're judged by how they read, and not by their bytes.
import unicode

// The text without its invisible characters, with a plain space for each kind of white space, and
// with one spelling for each accented letter. It's only for judging: nothing is stored in this
// form.
pub fn reading(text: Str) -> Text {
  var visible = ""
  for c in text.chars {
    if not unicode.is_default_ignorable(c) {
      visible.push_char(if c.is_space() { ' ' } else { c })
    }
  }

  // This comes last, since an invisible character may stand between a letter and its accent.
  unicode.nfc(visible)
}

// What a label reads as isn't empty, and neither of its ends is a space.
pub spec fn is_label(text: Str) -> Bool {
  text.size > 0 and text[0] != ' ' and text[text.size - 1] != ' '
}

pub fn is_blank_or_padded(text: Str) -> Bool {
  claim result == not is_label(reading(text))

  seen = reading(text)
  seen.is_empty() or seen.starts_with(" ") or seen.ends_with(" ")
}

// The first that reads like an earlier one, as it was spelled.
pub fn first_repeat(labels: [Text]) -> Text? {
  claim (result is none) == labels.all_distinct(label => reading(label))

  var earlier = Set<Text>()
  for at, label in labels {
    invariant every seen: Text {
      earlier.has(seen) == any i in 0..at { reading(labels[i]) == seen }
    }

    if not earlier.add(reading(label)) { return label }
  }

  none
}
