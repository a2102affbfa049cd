// Lays a quote out for a person to read.
import baggage { Allowance, Charge, Quote, Tariff, Traveler }
import unicode

pub fn format(tariff: Tariff, travelers: [Traveler], quote: Quote) -> Text {
  var rows: List<List<Text>> = [["Bag", "kg", "Traveler", "Covered by", "Fees", tariff.currency]]
  for charge in quote.charges {
    rows.push([
      charge.bag.tag,
      charge.bag.kg.text(),
      travelers[charge.traveler].name,
      describe_covers(charge, quote.allowances, travelers),
      describe_fees(charge),
      charge.amount().text(),
    ])
  }

  for bag in quote.refused {
    rows.push([bag.tag, bag.kg.text(), "REFUSED", "over the {tariff.max_kg} kg limit"])
  }

  rows.push(["Total", "", "", "", "", quote.total.text()])
  unicode.format_table(rows, [:left, :right, :left, :left, :left, :right])
}

fn describe_covers(charge: Charge, allowances: [Allowance], travelers: [Traveler]) -> Text {
  parts = charge.covers.map(cover => {
    allowance = allowances[cover.allowance]
    "{travelers[allowance.traveler].name}'s {allowance.source.name} {cover.kg}"
  })

  join_or_dash(parts)
}

fn describe_fees(charge: Charge) -> Text {
  fees = [
    ("extra piece", charge.extra_fee),
    ("heavy", charge.heavy_fee),
    ("excess weight", charge.weight_fee),
    ("oversize", charge.oversize_fee),
  ]

  join_or_dash(fees.filter_map(((name, fee)) => if fee > 0 { "{name} {fee}" } else { none }))
}

fn join_or_dash(parts: [Text]) -> Text {
  if parts.is_empty() { "-" } else { parts.join(" + ") }
}
