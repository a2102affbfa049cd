// Spells names in many ways, and expects them to be judged by how they read. What each spelling
// reads as is written out here, and doesn't come from the unicode package.
import baggage { BadParty, Bag, Party, Tariff, Traveler, quote }
import json
import random { Rng }
import ./samples

// Unicode's Default_Ignorable_Code_Point and White_Space, as first and last code points.
const ignorable: List<(Int, Int)> = [
  (0xad, 0xad),
  (0x34f, 0x34f),
  (0x61c, 0x61c),
  (0x115f, 0x1160),
  (0x17b4, 0x17b5),
  (0x180b, 0x180f),
  (0x200b, 0x200f),
  (0x202a, 0x202e),
  (0x2060, 0x206f),
  (0x3164, 0x3164),
  (0xfe00, 0xfe0f),
  (0xfeff, 0xfeff),
  (0xffa0, 0xffa0),
  (0xfff0, 0xfff8),
  (0x1bca0, 0x1bca3),
  (0x1d173, 0x1d17a),
  (0xe0000, 0xe0fff),
]

const white_space: List<(Int, Int)> = [
  (0x9, 0xd),
  (0x20, 0x20),
  (0x85, 0x85),
  (0xa0, 0xa0),
  (0x1680, 0x1680),
  (0x2000, 0x200a),
  (0x2028, 0x2029),
  (0x202f, 0x202f),
  (0x205f, 0x205f),
  (0x3000, 0x3000),
]

// Each row has the spellings of one letter, and no two rows read alike.
const letters: List<List<Text>> = [
  ["e"],
  ["E"],
  ["\u{435}"],   // Cyrillic
  ["\u{ff45}"],  // full width
  ["\u{eb}", "e\u{308}"],
  ["\u{1ec7}", "\u{1eb9}\u{302}", "\u{ea}\u{323}", "e\u{323}\u{302}", "e\u{302}\u{323}"],
]

// What a name reads as: for each of its characters, a row of `letters`, or none for a space.
type Appearance = List<Size?>

fn draw_char(edit rng: Rng, ranges: [(Int, Int)]) -> Char {
  (first, last) = ranges[rng.below(ranges.size)]
  Char.of(u32(first + rng.below(last - first + 1))) else panic("the ranges hold characters")
}

fn draw_appearance(edit rng: Rng) -> Appearance {
  List.filled_by(rng.below(5), _ => if rng.below(4) == 0 {
    none
  } else {
    Size(rng.below(letters.size))
  })
}

// Invisible characters may go anywhere, even between a letter and its accents.
fn spell(edit rng: Rng, appearance: Appearance) -> Text {
  var visible = "", spelled = ""
  for letter in appearance {
    if letter is some(row) {
      visible.add(letters[row][rng.below(letters[row].size)])
    } else {
      visible.push_char(draw_char(edit rng, white_space))
    }
  }

  for c in visible.chars {
    while rng.below(4) == 0 { spelled.push_char(draw_char(edit rng, ignorable)) }
    spelled.push_char(c)
  }

  while rng.below(4) == 0 { spelled.push_char(draw_char(edit rng, ignorable)) }
  spelled
}

type Verdict = accepted | repeated | blank_or_padded

// Two spellings, which often read alike, and what should become of them.
fn draw_pair(edit rng: Rng) -> (List<Text>, Verdict) {
  a = draw_appearance(edit rng)
  b = if rng.below(4) == 0 { a } else { draw_appearance(edit rng) }
  spelled: List<Text> = [spell(edit rng, a), spell(edit rng, b)]
  if a == b { return (spelled, :repeated) }
  are_bare = [a, b].all(it => it.size > 0 and it[0] is not none and it[it.size - 1] is not none)
  (spelled, if are_bare { :accepted } else { :blank_or_padded })
}

fn verdict_on(names: [Text], tags: [Text]) -> Verdict {
  party = Party {
    travelers: names.map(name => Traveler { name, fare: "economy" }),
    bags: tags.map(tag => Bag { tag, kg: 20, size_cm: 150 }),
  }

  result = quote(samples.piece_tariff(), party) catch BadParty(problem) {
    match problem {
      :repeated_name(name) => expect names.has(name)
      :repeated_tag(tag) => expect tags.has(tag)
      :blank_or_padded_name(name) => expect names.has(name)
      :blank_or_padded_tag(tag) => expect tags.has(tag)
      else => panic("the party has the right size")
    }

    return if problem is :repeated_name(_) | :repeated_tag(_) {
      :repeated
    } else {
      :blank_or_padded
    }
  }

  expect result.charges.map(charge => charge.bag.tag) == tags.sorted()
  :accepted
}

test "names and tags are judged by how they read, and come back as they were spelled" {
  var rng = random.new(each(0..4))
  for _ in 0..1000 {
    (spelled, verdict) = draw_pair(edit rng)
    expect verdict_on(spelled, ["red"]) == verdict
    expect verdict_on(["Ann"], spelled) == verdict
  }
}

test "kinds are judged as tags are, and keep their spelling" {
  var rng = random.new(each(0..4))
  without_kinds = json.encode(samples.piece_tariff())
  for _ in 0..1000 {
    (spelled, verdict) = draw_pair(edit rng)
    kinds = spelled.map(kind => "{json.encode(kind)}:\{}").join(",")
    text = without_kinds.replace(`"special_items":{}`, "\"special_items\":\{{kinds}}")
    if verdict == :accepted {
      expect json.decode_strict<Tariff>(text).special_items.keys() == spelled
    } else {
      expect json.decode_strict<Tariff>(text) fails json.Error { .. }
    }
  }
}

fn has_code(ranges: [(Int, Int)], code: Int) -> Bool {
  ranges.any(((first, last)) => first <= code <= last)
}

// The other planes have no spaces or invisible characters.
test "just the ignorable characters are left out, and just the white space is a space" {
  plane = each(0, 1, 14)
  for code in (plane * 0x10000)..((plane + 1) * 0x10000) {
    c = Char.of(u32(code)) else continue
    is_alike = has_code(ignorable, code) or has_code(white_space, code)
    expect (verdict_on(["1{c}2", "12", "1 2"], []) == :repeated) == is_alike
  }
}
