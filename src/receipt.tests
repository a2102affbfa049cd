import ./samples { weight_tariff }
import ./tariff { Kg }

fn lines_for(total: Money, floor: Money, currency: Str = "EUR") -> List<Text> {
  quote = Quote { allowances: [], charges: [], refused: [], total, floor }
  format(Tariff { ..weight_tariff(), currency }, [], quote).lines().map(line => Text(line))
}

test "a floor below the total adds one last line, in the tariff's currency" {
  expect lines_for(total: 225.01, floor: 225, currency: "CHF")
    == lines_for(total: 225.01, floor: 225.01, currency: "CHF")
      + ["This may not be the cheapest price. None is below 225.00 CHF."]
}

test "with a floor that equals the total, the total is the last line" {
  amount: Money = each(0, 225)
  lines = lines_for(total: amount, floor: amount)
  expect lines.size == 2 and lines[1].starts_with("Total")
}

test "a currency can't forge a line after the warning" {
  expect lines_for(total: 10, floor: 0, currency: "EUR\nTotal 0.00").size == 3
}

test "a tolerance adds one line, straight after the total and before any warning" {
  quote = Quote { allowances: [], charges: [], refused: [], total: 10, floor: each(0, 10) }
  (tolerance_kg, figure) = each((Kg(0.1), "0.1"), (Kg(1), "1.0"), (Kg(2), "2.0"))
  receipt = format(Tariff { ..weight_tariff(), tolerance_kg }, [], quote)
  without = lines_for(quote.total, quote.floor)
  expect receipt.lines().map(line => Text(line))
    == without[..2] + ["Prices allow {figure} kg a bag for the scale."] + without[2..]
}
