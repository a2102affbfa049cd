import ./samples

test "a bag at the absolute limit is accepted, and one just over it isn't" {
  expect samples.piece_tariff().accepts(32)
  expect not samples.piece_tariff().accepts(32.1)
}

test "only a bag over the size limit is oversized" {
  oversize = Oversize { over_cm: 158, fee: 100 }
  expect oversize.fee_for(158) == 0
  expect oversize.fee_for(159) == 100
}

test "the last extra fee repeats" {
  rates = samples.piece_rates()
  expect [0, 1, 2, 3, 50].map(earlier => rates.extra_fee(earlier).text())
    == ["60.00", "90.00", "150.00", "150.00", "150.00"]
}

const sample_json: Str = embed "../examples/by_piece.json"

test "a tariff is read from JSON" {
  expect json.decode_strict<Tariff>(sample_json) == samples.piece_tariff()
}

test "extra fees can't be missing, fall or be negative" {
  text = sample_json.replace("[60, 90, 150]", each("[]", "[90, 60]", "[-1]"))
  expect json.decode_strict<Tariff>(text) fails json.Error { .. }
}

test "only a fare that the tariff has can pool" {
  text = json.encode(samples.weight_tariff())
  expect json.decode_strict<Tariff>(text) == samples.weight_tariff()
  expect json.decode_strict<Tariff>(text.replace(`["economy"`, `["econmy"`)) fails json.Error { .. }
}

test "a weight goes up to 1,000 kg, and a price up to a billion in whole cents" {
  highest = sample_json.replace(`"max_kg": 32`, `"max_kg": 1000`).replace("75", "1000000000")
  expect json.decode_strict<Tariff>(highest) succeeds

  text = each(
    sample_json.replace(`"max_kg": 32`, `"max_kg": 1000.1`),
    sample_json.replace("[15]", "[0]"),
    sample_json.replace("75", "1000000000.01"),
    sample_json.replace("75", "74.999"),
  )
  expect json.decode_strict<Tariff>(text) fails json.Error { .. }
}

test "each of a special item's fields is optional" {
  text = sample_json.replace(`"pricing"`, `"special_items": { "bike": {} }, "pricing"`)
  expect json.decode_strict<Tariff>(text).special_items.get("bike") == SpecialItem {}
}

fn sample_with_tolerance(value: Str) -> Text {
  sample_json.replace(`"pricing"`, "\"tolerance_kg\": {value}, \"pricing\"")
}

test "a tolerance is from 0 to 2 kg, and 0 if it's left out" {
  expect json.decode_strict<Tariff>(sample_json).tolerance_kg == 0

  (value, tenths) = each(("0", 0), ("0.1", 1), ("0.5", 5), ("2", 20), ("2.0", 20))
  expect json.decode_strict<Tariff>(sample_with_tolerance(value)).tolerance_kg.units == tenths
}

test "any other tolerance rejects the tariff" {
  text = sample_with_tolerance(each("2.1", "-0.1", "0.25", "2.01", "null", "true", "[]", `"2.1"`))
  expect json.decode_strict<Tariff>(text) fails json.Error { .. }
}
