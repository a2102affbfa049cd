// These tests run the real main on a simulated machine.
import baggage { Bag, Cm, Traveler, Weight }
import server/scenarios { CommandResult, run_command, write_file }

const piece_json: Str = embed "../examples/by_piece.json"
const weight_json: Str = embed "../examples/by_weight.json"
const weight_items_json: Str = embed "../examples/special_items.json"
const family_json: Str = embed "../examples/family.json"
const ski_trip_json: Str = embed "../examples/ski_trip.json"
const piece_receipt: Str = embed "../test/expected/by_piece.txt"
const weight_receipt: Str = embed "../test/expected/by_weight.txt"

// The example with special items, priced as the example by piece is.
const piece_items_json: Text =
  weight_items_json.replace(pricing_line(weight_items_json), pricing_line(piece_json))

fn pricing_line(tariff: Str) -> Str {
  tariff.lines().first_where(line => line.contains(`"by_`)) else panic("a tariff has a pricing")
}

fn with_tolerance(tariff: Str, kg: Str = "0.5") -> Text {
  tariff.replace(`"pricing"`, "\"tolerance_kg\": {kg}, \"pricing\"")
}

// Adds one more kind, whose fee is 5, to the example with special items.
fn with_kind(kind: Str) -> Text {
  weight_items_json.replace(`"stroller"`, "{json.encode(kind)}: \{ \"fee\": 5 }, \"stroller\"")
}

fn party_json(travelers: [Traveler], bags: [Bag]) -> Text { json.encode(Party { travelers, bags }) }

fn on(fare: Str, names: [Str]) -> List<Traveler> { names.map(name => Traveler { name, fare }) }

const ann: List<Traveler> = on("economy", ["Ann"])

fn suitcase(tag: Str, kg: Weight = 20) -> Bag { Bag { tag, kg, size_cm: 150 } }

fn item(kind: Str, tag: Str, kg: Weight, size_cm: Cm = 170) -> Bag {
  Bag { tag, kg, size_cm, kind: Text(kind) }
}

fn skis(tag: Str, kg: Weight, size_cm: Cm = 215) -> Bag { item("skis", tag, kg, size_cm) }

fn on_machine(scene: fn()) { scenarios.run(main, autostart: false, scene) }

// Runs the command on two files with these contents, which are named `tariff` and `party`.
fn run(tariff: Str, party: Str, arguments: Str = "tariff party") -> CommandResult {
  write_file("tariff", tariff)
  write_file("party", party)
  run_command(arguments)
}

// The lines of a receipt after its heading, with single spaces between the columns.
fn rows(result: CommandResult) -> List<Text> {
  expect result.exit_code == 0
  result.stdout.lines()[1..].map(line => line.words().list().join(" "))
}

fn failure(exit_code: u8, message: Str) -> CommandResult {
  CommandResult { exit_code, stderr: "baggage: {message}\n" }
}

fn is_rejected(result: CommandResult, exit_code: u8, words: [Str]) -> Bool {
  result.exit_code == exit_code
    and result.stdout == ""
    and words.all(it => result.stderr.contains(it))
}

// ---- Receipts

test "the family's receipts" with scenarios {
  on_machine(() => {
    expect run(piece_json, family_json) == CommandResult { stdout: piece_receipt }
    expect run(weight_json, family_json) == CommandResult { stdout: weight_receipt }
  })
}

test "the receipt is in the tariff's currency" with scenarios {
  on_machine(() => {
    expect run(piece_json.replace("EUR", "CHF"), family_json).stdout
      == piece_receipt.replace("EUR", "CHF")
  })
}

test "a tag can't forge a line of the receipt" with scenarios {
  on_machine(() => {
    result = run(piece_json, family_json.replace("skis", `x\nTotal 0.00`))
    expect result.stdout.lines().size == piece_receipt.lines().size
  })
}

// ---- Options, files and tariffs that can't be used

test "a wrong option or tariff exits with 2, and prints no receipt" with scenarios {
  on_machine(() => {
    arguments = each("tariff", "tariff party --max-steps -1", "party tariff")
    expect is_rejected(run(piece_json, family_json, arguments), 2, [])
  })
}

test "a file that can't be used exits with 2" with scenarios {
  on_machine(() => {
    expect run(piece_json, family_json, "tariff nobody")
      == failure(2, `"nobody": no such file or folder`)
    expect run(piece_json, family_json.replace("9.4", "0"))
      == failure(2, `party: "bags[6].kg": must be more than 0`)
    expect run(piece_json, family_json.replace("9.4", "9.45"))
      == failure(2, `party: "bags[6].kg": must have at most 1 digits after the point`)

    misspelled = run(piece_json, family_json.replace("prepaid", "prepayed"))
    expect is_rejected(misspelled, 2, ["prepayed isn't allowed"])
  })
}

test "a kind with an unknown fare or membership, or too low a size limit, exits with 2"
    with scenarios {
  on_machine(() => {
    tariff = piece_items_json
    expect run(tariff.replace(`["infant"]`, `["baby"]`), family_json)
      == failure(2, "tariff: free_fares names a fare that isn't in fares")
    expect run(tariff.replace(`["gold"]`, `["silver"]`), family_json)
      == failure(2, "tariff: free_memberships names a membership that isn't in memberships")
    expect run(tariff.replace(`50, "over_cm": 300`, `50, "over_cm": 157`), family_json)
      == failure(2, "tariff: a special item's over_cm is below the tariff's")
    expect run(tariff.replace(`50, "over_cm": 300`, `50, "over_cm": 158`), family_json)
      == CommandResult { stdout: piece_receipt }
  })
}

test "a misspelled field in a kind exits with 2, even for a party with no bags" with scenarios {
  on_machine(() => {
    tariff = weight_items_json.replace(`"skis": { "fee"`, `"skis": { "fees"`)
    expect is_rejected(run(tariff, party_json(ann, [])), 2, ["fees isn't allowed"])
  })
}

// ---- Parties that can't be quoted

test "a party that can't be quoted exits with 1" with scenarios {
  on_machine(() => {
    (from, to, message) = each(
      ("saver", "first", `the tariff has no fare "first"`),
      ("gold", "tin", `the tariff has no membership "tin"`),
      ("Cy", "Ann", `two travelers are named "Ann"`),
      ("skis", "red", `two bags are tagged "red"`),
    )

    expect run(piece_json, family_json.replace(from, to)) == failure(1, message)
    expect run(piece_json, party_json([], [])) == failure(1, "the party has no travelers")
  })
}

test "too many travelers or bags exit with 1, and the message gives the limit" with scenarios {
  on_machine(() => {
    crowd = List.filled_by(100, at => Traveler { name: "T{at}", fare: "economy" })
    expect run(piece_json, party_json(crowd, []))
      == failure(1, "the party has more than 99 travelers")
    expect run(piece_json, party_json(ann, List.filled_by(301, at => suitcase("B{at}"))))
      == failure(1, "the party has more than 300 bags")
  })
}

test "a kind that the tariff lacks exits with 1, even on a bag that would be refused"
    with scenarios {
  on_machine(() => {
    tag = each(`"red"`, `"trunk"`)
    party = family_json.replace(tag, "{tag}, \"kind\": \"bike\"")
    expect run(each(piece_items_json[..], piece_json), party)
      == failure(1, `the tariff has no special item "bike"`)
  })
}

// ---- Names, tags and kinds

test "a blank or padded name or tag exits with 1, and the message says which" with scenarios {
  on_machine(() => {
    red = suitcase("red")
    (party, which) = each(
      (party_json(on("economy", ["Ann", "Ann "]), [red, suitcase("blue")]), `the name "Ann "`),
      (party_json(on("economy", [""]), [red]), `the name ""`),
      (party_json(ann, [red, suitcase("red ")]), `the tag "red "`),
      (party_json(ann, [red, suitcase(" red")]), `the tag " red"`),
      (party_json(ann, [red, suitcase("red\r")]), `the tag "red\x0d"`),
      (party_json(ann, [suitcase("", 33)]), `the tag ""`),
    )

    expect run(piece_json, party) == failure(1, "{which} is blank, or has space at an end")
  })
}

test "a name or tag that reads as blank or padded exits with 1" with scenarios {
  on_machine(() => {
    bad = each("\u{a0}", "\u{200e}", "red\u{3000}", "red \u{200e}")
    why = "is blank, or has space at an end"
    expect is_rejected(run(piece_json, party_json(ann, [suitcase(bad)])), 1, ["the tag", why])

    party = party_json(on("economy", [bad]), [suitcase("red")])
    expect is_rejected(run(piece_json, party), 1, ["the name", why])
  })
}

test "two tags that read alike exit with 1, even if one bag would be refused" with scenarios {
  on_machine(() => {
    bags = [suitcase("red"), suitcase(each("red\u{200e}", "r\u{200b}ed"), each(20, 33))]
    expect is_rejected(run(piece_json, party_json(ann, bags)), 1, ["two bags are tagged"])
  })
}

test "two names that read alike exit with 1" with scenarios {
  on_machine(() => {
    names = each(["Zo\u{eb}", "Zoe\u{308}"], ["Ann Lee", "Ann\u{a0}Lee"])
    party = party_json(on("economy", names), [suitcase("red"), suitcase("blue")])
    expect is_rejected(run(piece_json, party), 1, ["two travelers are named"])
  })
}

test "the Kelvin sign reads as a K, but a ligature doesn't read as its letters" with scenarios {
  on_machine(() => {
    expect run(piece_json, party_json(ann, [suitcase("K1"), suitcase("\u{212a}1")]))
      == failure(1, "two bags are tagged \"\u{212a}1\"")
    expect rows(run(piece_json, party_json(ann, [suitcase("fin"), suitcase("\u{fb01}n")])))[2..]
      == ["Total 60.00"]
  })
}

test "a repeated tag is reported before a padded name or a blank tag" with scenarios {
  on_machine(() => {
    party = party_json(on("economy", ["Ann "]), [suitcase(""), suitcase("red"), suitcase("red")])
    expect run(piece_json, party) == failure(1, `two bags are tagged "red"`)
  })
}

test "names may have spaces inside or differ by capitals, and a tag may be Total" with scenarios {
  on_machine(() => {
    travelers = on("economy", ["Ann Lee", "ann lee"])
    party = party_json(travelers, [suitcase("Total"), suitcase("red bag")])
    expect rows(run(piece_json, party))[2..] == ["Total 0.00"]
  })
}

test "a kind that reads as blank, padded or repeated exits with 2, even if no bag is one"
    with scenarios {
  on_machine(() => {
    blank = "a special item's name is blank, or has space at an end"
    repeated = "two special items have names that read the same"
    (kind, why) = each(("", blank), (" x", blank), ("skis\u{200e}", repeated))
    expect run(with_kind(kind), family_json) == failure(2, "tariff: {why}")
  })
}

test "a kind may have a space inside, and a bag has to spell it exactly" with scenarios {
  on_machine(() => {
    tariff = with_kind("golf bag")
    travelers = on("light", ["Ann"])
    expect rows(run(tariff, party_json(travelers, [item("golf bag", "red", 20, 150)])))
      == ["red 20.0 Ann - golf bag 5.00 5.00", "Total 5.00"]

    misspelled = item(each("golf\u{a0}bag", "golf bag\u{200e}"), "red", 20, 150)
    result = run(tariff, party_json(travelers, [misspelled]))
    expect is_rejected(result, 1, ["the tariff has no special item"])
  })
}

// ---- Special items

test "a member's heaviest accepted skis go free, with no heavy fee" with scenarios {
  on_machine(() => {
    member = Traveler { name: "Ann", fare: "economy", membership: "gold" }
    bags = [suitcase("red", 22), skis("crate", 32.1), skis("long", 25), skis("short", 12)]
    (tariff, covers) = each(
      (piece_items_json[..], "Ann's membership 12.0"),
      (weight_items_json, "Ann's fare 1.0 + Ann's membership 11.0"),
    )

    expect rows(run(tariff, party_json([member], bags))) == [
      "long 25.0 Ann Ann's membership (skis) - 0.00",
      "red 22.0 Ann Ann's fare 22.0 - 0.00",
      "short 12.0 Ann {covers} - 0.00",
      "crate 32.1 REFUSED over the 32.0 kg limit",
      "Total 0.00",
    ]
  })
}

test "a second stroller is an ordinary bag, and a wheelchair pays its fee of 0" with scenarios {
  on_machine(() => {
    travelers = ann + on("infant", ["Cy"])
    bags = [suitcase("red"), item("stroller", "pram", 11), item("stroller", "buggy", 7)]
    (tariff, second, total) = each(
      (piece_items_json[..], "- extra piece 60.00", "60.00"),
      (weight_items_json, "Ann's fare 3.0 excess weight 50.00", "50.00"),
    )

    lines = rows(run(tariff, party_json(travelers, bags)))
    expect lines == [
      "red 20.0 Ann Ann's fare 20.0 - 0.00",
      "pram 11.0 Cy Cy's fare (stroller) - 0.00",
      "buggy 7.0 Ann {second} {total}",
      "Total {total}",
    ]

    expect rows(run(tariff, party_json(travelers, bags + [item("wheelchair", "chair", 18)])))
      == lines[..1] + ["chair 18.0 Ann - wheelchair 0.00 0.00"] + lines[1..]
  })
}

test "a couple with a baby and skis pays far less than for five suitcases" with scenarios {
  on_machine(() => {
    expect rows(run(piece_items_json, ski_trip_json)) == [
      "red 22.0 Ann Ann's fare 22.0 - 0.00",
      "blue 21.0 Bob Bob's fare 21.0 - 0.00",
      "long 12.0 Ann - skis 50.00 50.00",
      "buggy 8.0 Cy Cy's fare (stroller) - 0.00",
      "short 6.0 Bob - skis 50.00 50.00",
      "Total 100.00",
    ]

    expect rows(run(weight_items_json, ski_trip_json))[2..] == [
      "long 12.0 Ann - skis 50.00 50.00",
      "buggy 8.0 Cy Cy's fare (stroller) - 0.00",
      "short 6.0 Bob Bob's fare 3.0 excess weight 37.50 37.50",
      "Total 87.50",
    ]

    trip = json.decode<Party>(ski_trip_json)
    unnamed = party_json(trip.travelers, trip.bags.map(bag => Bag { ..bag, kind: none }))
    expect rows(run(piece_items_json, unnamed)).last() == "Total 480.00"
    expect rows(run(weight_items_json, unnamed)).last() == "Total 587.50"
  })
}

test "skis pay their fee only if that's cheaper, and for size above their own limit"
    with scenarios {
  on_machine(() => {
    tariff = each(piece_items_json[..], weight_items_json)
    red = suitcase("red")
    expect rows(run(tariff, party_json(ann, [skis("long", 12)])))
      == ["long 12.0 Ann Ann's fare 12.0 - 0.00", "Total 0.00"]
    expect rows(run(tariff, party_json(ann, [red, skis("long", 12, each(215, 300))])))[1..]
      == ["long 12.0 Ann - skis 50.00 50.00", "Total 50.00"]
    expect rows(run(tariff, party_json(ann, [red, skis("long", 12, 301)])))[1..]
      == ["long 12.0 Ann - skis 50.00 + oversize 100.00 150.00", "Total 150.00"]
  })
}

test "skis take a small allowance by piece, and pay their fee by weight" with scenarios {
  on_machine(() => {
    party = party_json(on("saver", ["Ann"]), [suitcase("red"), skis("long", 12)])
    expect rows(run(piece_items_json, party)) == [
      "red 20.0 Ann - extra piece 60.00 60.00",
      "long 12.0 Ann Ann's fare 12.0 - 0.00",
      "Total 60.00",
    ]

    expect rows(run(weight_items_json, party)) == [
      "red 20.0 Ann Ann's fare 15.0 excess weight 62.50 62.50",
      "long 12.0 Ann - skis 50.00 50.00",
      "Total 112.50",
    ]
  })
}

test "the lighter skis share an allowance that isn't pooled, in either order" with scenarios {
  on_machine(() => {
    bags = [suitcase("red", 15), suitcase("blue", 3), skis("long", 14), skis("short", 12)]
    party = party_json(on("saver", ["Ann", "Bob"]), each(bags[..], bags.reversed()[..]))
    expect rows(run(weight_items_json, party)) == [
      "red 15.0 Ann Ann's fare 15.0 - 0.00",
      "long 14.0 Ann - skis 50.00 50.00",
      "short 12.0 Bob Bob's fare 12.0 - 0.00",
      "blue 3.0 Bob Bob's fare 3.0 - 0.00",
      "Total 50.00",
    ]
  })
}

// ---- The tolerance

const half_kg_line = "Prices allow 0.5 kg a bag for the scale."

test "a bag that's over by the tolerance is free, and one that's further over pays" with scenarios {
  on_machine(() => {
    (tariff, fees, total) =
      each((piece_json, "heavy 75.00", "75.00"), (weight_json, "excess weight 12.50", "12.50"))

    expect rows(run(with_tolerance(tariff), party_json(ann, [suitcase("red", 23.5)])))
      == ["red 23.5 Ann Ann's fare 23.0 - 0.00", "Total 0.00", half_kg_line]
    expect rows(run(with_tolerance(tariff), party_json(ann, [suitcase("red", 23.6)])))
      == ["red 23.6 Ann Ann's fare 23.0 {fees} {total}", "Total {total}", half_kg_line]
  })
}

test "the tolerance and a bag's weight may be written in quotes" with scenarios {
  on_machine(() => {
    (kg, fees, total) = each(("23.5", "-", "0.00"), ("23.6", "heavy 75.00", "75.00"))
    party = party_json(ann, [suitcase("red", 20)]).replace("20.0", "\"{kg}\"")
    expect rows(run(with_tolerance(piece_json, `"0.5"`), party))
      == ["red {kg} Ann Ann's fare 23.0 {fees} {total}", "Total {total}", half_kg_line]
  })
}

test "the receipt gives the tolerance even if the only bag is refused" with scenarios {
  on_machine(() => {
    expect rows(run(with_tolerance(piece_json, "2"), party_json(ann, [suitcase("red", 32.1)]))) == [
      "red 32.1 REFUSED over the 32.0 kg limit",
      "Total 0.00",
      "Prices allow 2.0 kg a bag for the scale.",
    ]
  })
}

test "an extra piece gets the tolerance too" with scenarios {
  on_machine(() => {
    party = party_json(ann, [suitcase("red", 23.4), suitcase("blue", 23.2)])
    expect rows(run(with_tolerance(piece_json), party)) == [
      "red 23.4 Ann Ann's fare 22.9 - 0.00",
      "blue 23.2 Ann - extra piece 60.00 60.00",
      "Total 60.00",
      half_kg_line,
    ]

    expect rows(run(piece_json, party))[2..] == ["Total 210.00"]
  })
}

test "each bag in a pool gets the tolerance" with scenarios {
  on_machine(() => {
    couple = on("economy", ["Ann", "Bob"])
    pair = [suitcase("red", 16), suitcase("blue", 16)]
    within = party_json(couple, pair + [suitcase("green", 15.5)])
    over = party_json(couple, pair + [suitcase("green", 15.6)])
    expect rows(run(with_tolerance(weight_json), within))[3..] == ["Total 0.00", half_kg_line]
    expect rows(run(with_tolerance(weight_json), over))[3..] == ["Total 12.50", half_kg_line]
    expect rows(run(weight_json, within))[3..] == ["Total 25.00"]
  })
}

test "bags that aren't pooled are packed by their priced weights, in either order" with scenarios {
  on_machine(() => {
    bags = [suitcase("red", 15.5), suitcase("blue", 8), suitcase("green", 8)]
    party = party_json(on("saver", ["Ann", "Bob"]), each(bags[..], bags.reversed()[..]))
    expect rows(run(with_tolerance(weight_json), party)) == [
      "red 15.5 Ann Ann's fare 15.0 - 0.00",
      "blue 8.0 Bob Bob's fare 7.5 - 0.00",
      "green 8.0 Bob Bob's fare 7.5 - 0.00",
      "Total 0.00",
      half_kg_line,
    ]
  })
}

test "a bag that's lighter than the tolerance is priced at 0.1 kg" with scenarios {
  on_machine(() => {
    (tariff, total) = each((piece_json, "60.00"), (weight_json, "12.50"))
    bags = [suitcase("red", 0.3)]
    expect rows(run(with_tolerance(tariff), party_json(on("light", ["Ann"]), bags)))[1..]
      == ["Total {total}", half_kg_line]
    expect rows(run(with_tolerance(tariff), party_json(ann, bags)))
      == ["red 0.3 Ann Ann's fare 0.1 - 0.00", "Total 0.00", half_kg_line]
  })
}

test "special items get the tolerance too" with scenarios {
  on_machine(() => {
    expect run(with_tolerance(weight_items_json), ski_trip_json) == CommandResult {
      stdout: """
        Bag      kg  Traveler  Covered by                        Fees                   EUR
        red    22.0  Ann       Ann's fare 21.5                   -                     0.00
        blue   21.0  Bob       Ann's fare 1.5 + Bob's fare 19.0  -                     0.00
        long   12.0  Ann       -                                 skis 50.00           50.00
        buggy   8.0  Cy        Cy's fare (stroller)              -                     0.00
        short   6.0  Bob       Bob's fare 4.0                    excess weight 25.00  25.00
        Total                                                                         75.00
        Prices allow 0.5 kg a bag for the scale.

        """,
    }
  })
}

test "a tolerance of 0 leaves the receipt as it was" with scenarios {
  on_machine(() => {
    (tariff, receipt) = each((piece_json, piece_receipt), (weight_json, weight_receipt))
    expect run(with_tolerance(tariff, "0"), family_json) == CommandResult { stdout: receipt }
  })
}

test "a tolerance may be 2 kg, and one that's out of range or too fine exits with 2"
    with scenarios {
  on_machine(() => {
    tariff = each(piece_json, weight_json)
    expect rows(run(with_tolerance(tariff, "2"), party_json(ann, [suitcase("red", 25)]))) == [
      "red 25.0 Ann Ann's fare 23.0 - 0.00",
      "Total 0.00",
      "Prices allow 2.0 kg a bag for the scale.",
    ]

    result = run(with_tolerance(tariff, each("2.1", "-0.1", "0.25")), family_json)
    expect is_rejected(result, 2, ["tolerance_kg"])
  })
}

// ---- The limit on steps

const with_no_steps = "tariff party --max-steps 0"

test "a search that reaches its limit exits with 0, and warns unless it met the floor"
    with scenarios {
  on_machine(() => {
    savers = on("saver", ["Ann", "Bob"])
    at_floor = party_json(savers, [suitcase("red"), Bag { tag: "skis", kg: 20, size_cm: 215 }])
    expect rows(run(weight_json, at_floor, with_no_steps))[2..] == ["Total 225.00"]

    // Pooling would cost 100.00, but only a search shows that 225.00 can't be beaten.
    party = party_json(savers, [suitcase("red", 25), Bag { tag: "skis", kg: 4, size_cm: 215 }])
    searched = run(weight_json, party)
    expect rows(searched)[2..] == ["Total 225.00"]
    expect run(weight_json, party, with_no_steps) == CommandResult {
      stdout: searched.stdout + "This may not be the cheapest price. None is below 100.00 EUR.\n",
    }
  })
}

test "with no steps, moving and swapping bags can meet the floor, and then there's no warning"
    with scenarios {
  on_machine(() => {
    bags = [suitcase("red", 15), suitcase("blue", 14), suitcase("green", 9.5)]
    expect rows(run(weight_json, party_json(ann + on("saver", ["Bob"]), bags), with_no_steps)) == [
      "red 15.0 Bob Bob's fare 15.0 - 0.00",
      "blue 14.0 Ann Ann's fare 14.0 - 0.00",
      "green 9.5 Ann Ann's fare 9.0 excess weight 12.50 12.50",
      "Total 12.50",
    ]
  })
}

test "the command searches for as long as the library does by default" with scenarios {
  on_machine(() => {
    expect run_command("--help").stdout.contains("({baggage.default_max_steps} by default)")
  })
}
