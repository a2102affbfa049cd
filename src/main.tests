// These tests run the real main on a simulated machine.
import server/scenarios { CommandResult, run_command, write_file }

const piece_json: Str = embed "../examples/by_piece.json"
const weight_json: Str = embed "../examples/by_weight.json"
const family_json: Str = embed "../examples/family.json"
const piece_receipt: Str = embed "../test/expected/by_piece.txt"
const weight_receipt: Str = embed "../test/expected/by_weight.txt"

fn with_examples(scene: fn()) {
  files = [("piece", piece_json), ("weight", weight_json), ("family", family_json)]
  scenarios.run(main, autostart: false, files: files.map(x => (x.0, x.1.bytes)), scene)
}

fn failure(exit_code: u8, message: Str) -> CommandResult {
  CommandResult { exit_code, stderr: "baggage: {message}\n" }
}

// Runs the command on the example family, with one change to its file.
fn run_changed(from: Str, to: Str) -> CommandResult {
  write_file("changed", family_json.replace(from, to))
  run_command("piece changed")
}

test "the family's receipts" with scenarios {
  with_examples(() => {
    expect run_command("piece family") == CommandResult { stdout: piece_receipt }
    expect run_command("weight family") == CommandResult { stdout: weight_receipt }
  })
}

test "the receipt is in the tariff's currency" with scenarios {
  with_examples(() => {
    write_file("francs", piece_json.replace("EUR", "CHF"))
    expect run_command("francs family").stdout == piece_receipt.replace("EUR", "CHF")
  })
}

test "a party that can't be quoted exits with 1" with scenarios {
  with_examples(() => {
    expect run_changed("saver", "first") == failure(1, `the tariff has no fare "first"`)
    expect run_changed("gold", "tin") == failure(1, `the tariff has no membership "tin"`)
    expect run_changed("Cy", "Ann") == failure(1, `two travelers are named "Ann"`)
    expect run_changed("skis", "red") == failure(1, `two bags are tagged "red"`)
    write_file("empty", `{"travelers": [], "bags": []}`)
    expect run_command("piece empty") == failure(1, "the party has no travelers")
  })
}

// Writes a party file. Each traveler is a name and a fare, and each bag a tag, a weight and a size.
fn write_party(travelers: [(Str, Str)], bags: [(Str, Str, Int)]) {
  people = travelers.map(((name, fare)) => "\{\"name\": {json.encode(name)}, \"fare\": \"{fare}\"}")
  weighed =
    bags.map(((tag, kg, cm)) => "\{\"tag\": {json.encode(tag)}, \"kg\": {kg}, \"size_cm\": {cm}}")
  write_file("party", "\{\"travelers\": [{people.join(", ")}], \"bags\": [{weighed.join(", ")}]}")
}

fn run_by_piece(names: [Str], tags: [Str], kg: Str = "20") -> CommandResult {
  write_party(names.map(name => (name, "economy")), tags.map(tag => (tag, kg, 150)))
  run_command("piece party")
}

fn total_of(result: CommandResult) -> Text? {
  line = try result.stdout.lines().last_where(line => line.starts_with("Total "))
  try line.words().last()
}

test "a blank or padded name or tag exits with 1, and the message says which" with scenarios {
  with_examples(() => {
    why = "is blank, or has space at an end"
    expect run_by_piece(["Ann", "Ann "], ["red", "blue"]) == failure(1, "the name \"Ann \" {why}")
    expect run_by_piece([""], ["red"]) == failure(1, "the name \"\" {why}")
    expect run_by_piece(["Ann"], ["red", "red "]) == failure(1, "the tag \"red \" {why}")
    expect run_by_piece(["Ann"], ["red", " red"]) == failure(1, "the tag \" red\" {why}")
    expect run_by_piece(["Ann"], ["red", "red\r"]) == failure(1, "the tag \"red\\x0d\" {why}")
    expect run_by_piece(["Ann"], [""], kg: "33") == failure(1, "the tag \"\" {why}")
  })
}

fn is_rejected(result: CommandResult, exit_code: u8, words: [Str]) -> Bool {
  result.exit_code == exit_code
    and result.stdout == ""
    and words.all(it => result.stderr.contains(it))
}

test "two tags that read alike exit with 1, even if one bag would be refused" with scenarios {
  with_examples(() => {
    second = (each("red\u{200e}", "r\u{200b}ed"), each("20", "33"), 150)
    write_party([("Ann", "economy")], [("red", "20", 150), second])
    expect is_rejected(run_command("piece party"), 1, ["two bags are tagged"])
  })
}

test "two names that read alike exit with 1" with scenarios {
  with_examples(() => {
    names = each(["Zo\u{eb}", "Zoe\u{308}"], ["Ann Lee", "Ann\u{a0}Lee"])
    expect is_rejected(run_by_piece(names, ["red", "blue"]), 1, ["two travelers are named"])
  })
}

test "a name or tag that reads as blank or padded exits with 1" with scenarios {
  with_examples(() => {
    bad = each("\u{a0}", "\u{200e}", "red\u{3000}", "red \u{200e}")
    why = "is blank, or has space at an end"
    expect is_rejected(run_by_piece(["Ann"], [bad]), 1, ["the tag", why])
    expect is_rejected(run_by_piece([bad], ["red"]), 1, ["the name", why])
  })
}

test "names may have spaces inside or differ by capitals, and a tag may be Total" with scenarios {
  with_examples(() => {
    result = run_by_piece(["Ann Lee", "ann lee"], ["Total", "red bag"])
    expect result.exit_code == 0 and result.stdout.lines().size == 4 and total_of(result) == "0.00"
  })
}

test "a search that reaches its limit exits with 0, and warns unless it met the floor"
    with scenarios {
  with_examples(() => {
    savers = [("Ann", "saver"), ("Bob", "saver")]
    write_party(savers, [("red", "20", 150), ("skis", "20", 215)])
    at_floor = run_command("weight party --max-steps 0")
    expect at_floor.exit_code == 0 and total_of(at_floor) == "225.00"
    expect not at_floor.stdout.contains("cheapest")

    // Pooling would cost 100.00, but only a search shows that 225.00 can't be beaten.
    write_party(savers, [("red", "25", 150), ("skis", "4", 215)])
    searched = run_command("weight party")
    expect total_of(searched) == "225.00"
    expect run_command("weight party --max-steps 0") == CommandResult {
      stdout: searched.stdout + "This may not be the cheapest price. None is below 100.00 EUR.\n",
    }
  })
}

test "a file that can't be used exits with 2" with scenarios {
  with_examples(() => {
    expect run_command("piece nobody") == failure(2, `"nobody": no such file or folder`)
    expect run_changed("9.4", "0") == failure(2, `changed: "bags[6].kg": must be more than 0`)
    expect run_changed("9.4", "9.45")
      == failure(2, `changed: "bags[6].kg": must have at most 1 digits after the point`)

    misspelled = run_changed("prepaid", "prepayed")
    expect misspelled.exit_code == 2 and misspelled.stderr.contains("prepayed isn't allowed")
  })
}

test "a wrong option or tariff exits with 2, and prints no receipt" with scenarios {
  with_examples(() => {
    result = run_command(each("piece", "piece family --max-steps -1", "family piece"))
    expect result.exit_code == 2 and result.stdout == ""
  })
}

test "the command searches for as long as the library does by default" with scenarios {
  with_examples(() => {
    expect run_command("--help").stdout.contains("({baggage.default_max_steps} by default)")
  })
}

test "a tag can't forge a line of the receipt" with scenarios {
  with_examples(() => {
    expect run_changed("skis", `x\nTotal 0.00`).stdout.lines().size == piece_receipt.lines().size
  })
}

const items_json: Str = `
  "special_items": {
    "skis": { "fee": 50, "over_cm": 300, "free_memberships": ["gold"] },
    "stroller": { "over_cm": 200, "free_fares": ["infant"] },
    "wheelchair": { "fee": 0, "over_cm": 300 }
  }
  `

// Adds those special items to a tariff, and a fare for infants.
fn with_items(tariff: Str) -> Text {
  tariff
    .replace(`"light"`, `"infant": [], "light"`)
    .replace(`"pricing"`, "{items_json}, \"pricing\"")
}

test "a kind that the tariff lacks exits with 1, even on a bag that would be refused"
    with scenarios {
  with_examples(() => {
    write_file("items", with_items(piece_json))
    tag = each(`"red"`, `"trunk"`)
    write_file("party", family_json.replace(tag, "{tag}, \"kind\": \"bike\""))
    expect run_command(each("items party", "piece party"))
      == failure(1, `the tariff has no special item "bike"`)
  })
}

fn run_with_items_changed(from: Str, to: Str) -> CommandResult {
  write_file("items", with_items(piece_json).replace(from, to))
  run_command("items family")
}

test "a kind with an unknown fare or membership, or too low a size limit, exits with 2"
    with scenarios {
  with_examples(() => {
    expect run_with_items_changed(`["infant"]`, `["baby"]`)
      == failure(2, "items: free_fares names a fare that isn't in fares")
    expect run_with_items_changed(`["gold"]`, `["silver"]`)
      == failure(2, "items: free_memberships names a membership that isn't in memberships")
    expect run_with_items_changed(`50, "over_cm": 300`, `50, "over_cm": 157`)
      == failure(2, "items: a special item's over_cm is below the tariff's")
    expect run_with_items_changed(`50, "over_cm": 300`, `50, "over_cm": 158`)
      == CommandResult { stdout: piece_receipt }
  })
}

// Quotes a party by the tariff in the file `tariff`, with the special items added. A traveler is a
// name, a fare and perhaps a membership. A bag is a kind or "suitcase", a weight and perhaps a
// size. Returns the receipt's lines after the heading, with single spaces between the columns.
fn receipt_with_items(tariff: Str, travelers: [Str], bags: [Str]) -> List<Text> {
  people = travelers.map(line => {
    words = line.words().list()
    baggage.Traveler {
      name: words[0],
      fare: words[1],
      membership: words.get(2).map(it => Text(it)),
    }
  })

  write_file("items", with_items(tariff))
  write_file("party", json.encode(Party { travelers: people, bags: bags.map(parse_bag) }))
  result = run_command("items party")
  expect result.exit_code == 0
  result.stdout.lines()[1..].map(line => line.words().list().join(" "))
}

fn parse_bag(line: Str) -> baggage.Bag {
  words = line.words().list()
  kind = words[0]
  usual_cm = match kind {
    "suitcase" => 150
    "skis" => 215
    else => 170
  }

  baggage.Bag {
    tag: "{kind}-{words[1]}",
    kg: json.decode<baggage.Weight>(words[1]),
    size_cm: words.get(2)?.to_int() else usual_cm,
    kind: if kind == "suitcase" { none } else { Text(kind) },
  }
}

test "a member's heaviest accepted skis go free, with no heavy fee" with scenarios {
  with_examples(() => {
    bags = ["suitcase 22", "skis 32.1", "skis 25", "skis 12"]
    (tariff, covers) = each(
      (piece_json, "Ann's membership 12.0"),
      (weight_json, "Ann's fare 1.0 + Ann's membership 11.0"),
    )

    expect receipt_with_items(tariff, ["Ann economy gold"], bags) == [
      "skis-25 25.0 Ann Ann's membership (skis) - 0.00",
      "suitcase-22 22.0 Ann Ann's fare 22.0 - 0.00",
      "skis-12 12.0 Ann {covers} - 0.00",
      "skis-32.1 32.1 REFUSED over the 32.0 kg limit",
      "Total 0.00",
    ]
  })
}

test "a second stroller is an ordinary bag, and a wheelchair pays its fee of 0" with scenarios {
  with_examples(() => {
    travelers = ["Ann economy", "Cy infant"]
    bags = ["suitcase 20", "stroller 11", "stroller 7"]
    (tariff, second, total) = each(
      (piece_json, "- extra piece 60.00", "60.00"),
      (weight_json, "Ann's fare 3.0 excess weight 50.00", "50.00"),
    )

    lines = receipt_with_items(tariff, travelers, bags)
    expect lines == [
      "suitcase-20 20.0 Ann Ann's fare 20.0 - 0.00",
      "stroller-11 11.0 Cy Cy's fare (stroller) - 0.00",
      "stroller-7 7.0 Ann {second} {total}",
      "Total {total}",
    ]

    expect receipt_with_items(tariff, travelers, bags + ["wheelchair 18"])
      == lines[..1] + ["wheelchair-18 18.0 Ann - wheelchair 0.00 0.00"] + lines[1..]
  })
}

test "a couple with a baby and skis pays far less than for five suitcases" with scenarios {
  with_examples(() => {
    travelers = ["Ann economy", "Bob economy", "Cy infant"]
    bags = ["suitcase 22", "suitcase 21", "stroller 8", "skis 12", "skis 6"]
    expect receipt_with_items(piece_json, travelers, bags) == [
      "suitcase-22 22.0 Ann Ann's fare 22.0 - 0.00",
      "suitcase-21 21.0 Bob Bob's fare 21.0 - 0.00",
      "skis-12 12.0 Ann - skis 50.00 50.00",
      "stroller-8 8.0 Cy Cy's fare (stroller) - 0.00",
      "skis-6 6.0 Bob - skis 50.00 50.00",
      "Total 100.00",
    ]

    expect receipt_with_items(weight_json, travelers, bags)[2..] == [
      "skis-12 12.0 Ann - skis 50.00 50.00",
      "stroller-8 8.0 Cy Cy's fare (stroller) - 0.00",
      "skis-6 6.0 Bob Bob's fare 3.0 excess weight 37.50 37.50",
      "Total 87.50",
    ]

    unnamed = bags[..2] + ["suitcase 8 170", "suitcase 12 215", "suitcase 6 215"]
    expect receipt_with_items(piece_json, travelers, unnamed).last() == "Total 480.00"
    expect receipt_with_items(weight_json, travelers, unnamed).last() == "Total 587.50"
  })
}

test "skis pay their fee only if that's cheaper, and for size above their own limit"
    with scenarios {
  with_examples(() => {
    tariff = each(piece_json, weight_json)
    ann = ["Ann economy"]
    expect receipt_with_items(tariff, ann, ["skis 12"])
      == ["skis-12 12.0 Ann Ann's fare 12.0 - 0.00", "Total 0.00"]
    expect receipt_with_items(tariff, ann, ["suitcase 20", each("skis 12", "skis 12 300")])[1..]
      == ["skis-12 12.0 Ann - skis 50.00 50.00", "Total 50.00"]
    expect receipt_with_items(tariff, ann, ["suitcase 20", "skis 12 301"])[1..]
      == ["skis-12 12.0 Ann - skis 50.00 + oversize 100.00 150.00", "Total 150.00"]
  })
}

test "skis take a small allowance by piece, and pay their fee by weight" with scenarios {
  with_examples(() => {
    bags = ["suitcase 20", "skis 12"]
    expect receipt_with_items(piece_json, ["Ann saver"], bags) == [
      "suitcase-20 20.0 Ann - extra piece 60.00 60.00",
      "skis-12 12.0 Ann Ann's fare 12.0 - 0.00",
      "Total 60.00",
    ]

    expect receipt_with_items(weight_json, ["Ann saver"], bags) == [
      "suitcase-20 20.0 Ann Ann's fare 15.0 excess weight 62.50 62.50",
      "skis-12 12.0 Ann - skis 50.00 50.00",
      "Total 112.50",
    ]
  })
}

test "the lighter skis share an allowance that isn't pooled, in either order" with scenarios {
  with_examples(() => {
    savers = ["Ann saver", "Bob saver"]
    bags = ["suitcase 15", "suitcase 3", "skis 14", "skis 12"]
    expect receipt_with_items(weight_json, savers, each(bags[..], bags.reversed()[..])) == [
      "suitcase-15 15.0 Ann Ann's fare 15.0 - 0.00",
      "skis-14 14.0 Ann - skis 50.00 50.00",
      "skis-12 12.0 Bob Bob's fare 12.0 - 0.00",
      "suitcase-3 3.0 Bob Bob's fare 3.0 - 0.00",
      "Total 50.00",
    ]
  })
}

fn with_tolerance(tariff: Str, kg: Str = "0.5") -> Text {
  tariff.replace(`"pricing"`, "\"tolerance_kg\": {kg}, \"pricing\"")
}

const half_kg_line = "Prices allow 0.5 kg a bag for the scale."

// The receipt for suitcases of these weights, with a tolerance of 0.5 kg.
fn tolerant_receipt(tariff: Str, travelers: [Str], weights: [Str]) -> List<Text> {
  bags: List<Text> = weights.map(kg => "suitcase {kg}")
  receipt_with_items(with_tolerance(tariff), travelers, bags.map(bag => bag[..]))
}

test "a bag that's over by the tolerance is free, and one that's further over pays" with scenarios {
  with_examples(() => {
    (tariff, fees, total) =
      each((piece_json, "heavy 75.00", "75.00"), (weight_json, "excess weight 12.50", "12.50"))

    expect tolerant_receipt(tariff, ["Ann economy"], ["23.5"])
      == ["suitcase-23.5 23.5 Ann Ann's fare 23.0 - 0.00", "Total 0.00", half_kg_line]
    expect tolerant_receipt(tariff, ["Ann economy"], ["23.6"])
      == ["suitcase-23.6 23.6 Ann Ann's fare 23.0 {fees} {total}", "Total {total}", half_kg_line]
  })
}

test "an extra piece gets the tolerance too" with scenarios {
  with_examples(() => {
    expect tolerant_receipt(piece_json, ["Ann economy"], ["23.4", "23.2"]) == [
      "suitcase-23.4 23.4 Ann Ann's fare 22.9 - 0.00",
      "suitcase-23.2 23.2 Ann - extra piece 60.00 60.00",
      "Total 60.00",
      half_kg_line,
    ]

    expect receipt_with_items(piece_json, ["Ann economy"], ["suitcase 23.4", "suitcase 23.2"])[2..]
      == ["Total 210.00"]
  })
}

test "each bag in a pool gets the tolerance" with scenarios {
  with_examples(() => {
    couple = ["Ann economy", "Bob economy"]
    expect tolerant_receipt(weight_json, couple, ["16", "16.0", "15.5"])[3..]
      == ["Total 0.00", half_kg_line]
    expect tolerant_receipt(weight_json, couple, ["16", "16.0", "15.6"])[3..]
      == ["Total 12.50", half_kg_line]

    bags = ["suitcase 16", "suitcase 16.0", "suitcase 15.5"]
    expect receipt_with_items(weight_json, couple, bags)[3..] == ["Total 25.00"]
  })
}

test "bags that aren't pooled are packed by their priced weights, in either order" with scenarios {
  with_examples(() => {
    weights = each(["15.5", "8", "8.0"], ["8.0", "8", "15.5"])
    expect tolerant_receipt(weight_json, ["Ann saver", "Bob saver"], weights) == [
      "suitcase-15.5 15.5 Ann Ann's fare 15.0 - 0.00",
      "suitcase-8 8.0 Bob Bob's fare 7.5 - 0.00",
      "suitcase-8.0 8.0 Bob Bob's fare 7.5 - 0.00",
      "Total 0.00",
      half_kg_line,
    ]
  })
}

test "a bag that's lighter than the tolerance is priced at 0.1 kg" with scenarios {
  with_examples(() => {
    (tariff, total) = each((piece_json, "60.00"), (weight_json, "12.50"))
    expect tolerant_receipt(tariff, ["Ann light"], ["0.3"])[1..] == ["Total {total}", half_kg_line]
    expect tolerant_receipt(tariff, ["Ann economy"], ["0.3"])
      == ["suitcase-0.3 0.3 Ann Ann's fare 0.1 - 0.00", "Total 0.00", half_kg_line]
  })
}

const ski_tariff_json: Str = embed "../examples/special_items.json"
const ski_trip_json: Str = embed "../examples/ski_trip.json"

// Writes the example tariff with one more kind, whose fee is 5.
fn write_tariff_with_kind(kind: Str) {
  added = "{json.encode(kind)}: \{ \"fee\": 5 }, \"stroller\""
  write_file("tariff", ski_tariff_json.replace(`"stroller"`, added))
}

test "a kind that reads as blank, padded or repeated exits with 2, even if no bag is one"
    with scenarios {
  with_examples(() => {
    blank = "a special item's name is blank, or has space at an end"
    repeated = "two special items have names that read the same"
    (kind, why) = each(("", blank), (" x", blank), ("skis\u{200e}", repeated))
    write_tariff_with_kind(kind)
    expect run_command("tariff family") == failure(2, "tariff: {why}")
  })
}

fn run_with_golf_bag(kind: Text) -> CommandResult {
  write_tariff_with_kind("golf bag")
  write_file("party", json.encode(Party {
    travelers: [baggage.Traveler { name: "Ann", fare: "light" }],
    bags: [baggage.Bag { tag: "red", kg: 20, size_cm: 150, kind }],
  }))

  run_command("tariff party")
}

test "a kind may have a space inside, and a bag has to spell it exactly" with scenarios {
  with_examples(() => {
    result = run_with_golf_bag("golf bag")
    expect result.stdout.contains("golf bag 5.00") and total_of(result) == "5.00"

    misspelled = run_with_golf_bag(each("golf\u{a0}bag", "golf bag\u{200e}"))
    expect is_rejected(misspelled, 1, ["the tariff has no special item"])
  })
}

test "special items get the tolerance too" with scenarios {
  with_examples(() => {
    write_file("tariff", with_tolerance(ski_tariff_json))
    write_file("trip", ski_trip_json)
    expect run_command("tariff trip") == CommandResult {
      stdout: """
        Bag      kg  Traveler  Covered by                        Fees                   EUR
        red    22.0  Ann       Ann's fare 21.5                   -                     0.00
        blue   21.0  Bob       Ann's fare 1.5 + Bob's fare 19.0  -                     0.00
        long   12.0  Ann       -                                 skis 50.00           50.00
        buggy   8.0  Cy        Cy's fare (stroller)              -                     0.00
        short   6.0  Bob       Bob's fare 4.0                    excess weight 25.00  25.00
        Total                                                                         75.00
        Prices allow 0.5 kg a bag for the scale.

        """,
    }
  })
}

test "a tolerance of 0 leaves the receipt as it was" with scenarios {
  with_examples(() => {
    (tariff, receipt) = each((piece_json, piece_receipt), (weight_json, weight_receipt))
    write_file("tariff", with_tolerance(tariff, "0"))
    expect run_command("tariff family") == CommandResult { stdout: receipt }
  })
}

test "a tolerance may be 2 kg, and one that's out of range or too fine exits with 2"
    with scenarios {
  with_examples(() => {
    tariff = each(piece_json, weight_json)
    expect receipt_with_items(with_tolerance(tariff, "2"), ["Ann economy"], ["suitcase 25"]) == [
      "suitcase-25 25.0 Ann Ann's fare 23.0 - 0.00",
      "Total 0.00",
      "Prices allow 2.0 kg a bag for the scale.",
    ]

    write_file("tariff", with_tolerance(tariff, each("2.1", "-0.1", "0.25")))
    result = run_command("tariff family")
    expect result.exit_code == 2 and result.stdout == "" and result.stderr.contains("tolerance_kg")
  })
}
