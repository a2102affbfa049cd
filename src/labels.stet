// Names, tags and kinds are for people, so they're judged by how they read, and not by their bytes.
import unicode

// How a label reads: without its invisible characters, with a plain space for each kind of white
// space, and with one spelling for each accented letter. It's only for judging: nothing is stored
// in this form.
pub fn appearance(text: Str) -> Text {
  var visible = ""
  for c in text.chars {
    if not unicode.is_default_ignorable(c) {
      visible.push_char(if c.is_space() { ' ' } else { c })
    }
  }

  // This comes last, since an invisible character may stand between a letter and its accent.
  unicode.nfc(visible)
}

// This is asked of a label's appearance, in which all white space is a plain space.
pub spec fn is_nonempty_and_unpadded(seen: Str) -> Bool {
  seen.size > 0 and seen[0] != ' ' and seen[seen.size - 1] != ' '
}

pub fn is_blank_or_padded(text: Str) -> Bool {
  claim result == not is_nonempty_and_unpadded(appearance(text))

  seen = appearance(text)
  seen.is_empty() or seen.starts_with(" ") or seen.ends_with(" ")
}

// The first that reads like an earlier one, as it was spelled.
pub fn first_repeat(labels: [Text]) -> Text? {
  claim (result is none) == labels.all_distinct(label => appearance(label))

  var earlier = Set<Text>()
  for at, label in labels {
    invariant every seen: Text {
      earlier.has(seen) == any i in 0..at { appearance(labels[i]) == seen }
    }

    if not earlier.add(appearance(label)) { return label }
  }

  none
}
