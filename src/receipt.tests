import ./samples { weight_tariff }

fn lines_for(total: Money, floor: Money, currency: Str = "EUR") -> List<Text> {
  quote = Quote { allowances: [], charges: [], refused: [], total, floor }
  format(Tariff { ..weight_tariff(), currency }, [], quote).lines().map(line => Text(line))
}

test "a floor below the total adds one last line, in the tariff's currency" {
  expect lines_for(total: 225.01, floor: 225, currency: "CHF")
    == lines_for(total: 225.01, floor: 225.01, currency: "CHF")
      + ["This may not be the cheapest price. None is below 225.00 CHF."]
}

test "with a floor that equals the total, the total is the last line" {
  amount: Money = each(0, 225)
  lines = lines_for(total: amount, floor: amount)
  expect lines.size == 2 and lines[1].starts_with("Total")
}

test "a currency can't forge a line after the warning" {
  expect lines_for(total: 10, floor: 0, currency: "EUR\nTotal 0.00").size == 3
}
