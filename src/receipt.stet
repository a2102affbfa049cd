// Lays a quote out for a person to read.
import baggage { Allowance, Charge, Money, Quote, Tariff, Traveler }
import unicode

pub fn format(tariff: Tariff, travelers: [Traveler], quote: Quote) -> Text {
  var rows: List<List<Text>> = [["Bag", "kg", "Traveler", "Covered by", "Fees", tariff.currency]]
  for charge in quote.charges {
    rows.push([
      charge.bag.tag,
      charge.bag.kg.text(),
      travelers[charge.traveler].name,
      describe_covers(charge, quote.allowances, travelers),
      describe_fees(charge),
      charge.amount().text(),
    ])
  }

  for bag in quote.refused {
    rows.push([bag.tag, bag.kg.text(), "REFUSED", "over the {tariff.max_kg} kg limit"])
  }

  rows.push(["Total", "", "", "", "", quote.total.text()])
  var lines = unicode.format_table(rows, [:left, :right, :left, :left, :left, :right])
  if tariff.tolerance_kg > 0 {
    lines += "Prices allow {tariff.tolerance_kg} kg a bag for the scale.\n"
  }

  if quote.floor < quote.total { lines += warning(quote.floor, tariff.currency) }
  lines
}

// This is a table of one cell, so that the currency can no more forge a line here than above.
fn warning(floor: Money, currency: Str) -> Text {
  line = "This may not be the cheapest price. None is below {floor} {currency}."
  unicode.format_table([[line]], [])
}

fn describe_covers(charge: Charge, allowances: [Allowance], travelers: [Traveler]) -> Text {
  if charge.way is :free_place(source) and charge.bag.kind is some(kind) {
    return "{travelers[charge.traveler].name}'s {source.name} ({kind})"
  }

  parts = charge.covers.map(cover => {
    allowance = allowances[cover.allowance]
    "{travelers[allowance.traveler].name}'s {allowance.source.name} {cover.kg}"
  })

  join_or_dash(parts)
}

fn describe_fees(charge: Charge) -> Text {
  fees = [
    ("extra piece", charge.extra_fee),
    ("heavy", charge.heavy_fee),
    ("excess weight", charge.weight_fee),
    ("oversize", charge.oversize_fee),
  ]

  var parts = List<Text>()
  if charge.way is :flat_fee(fee) and charge.bag.kind is some(kind) { parts.push("{kind} {fee}") }
  parts += fees.filter_map(((name, fee)) => if fee > 0 { "{name} {fee}" } else { none })
  join_or_dash(parts)
}

fn join_or_dash(parts: [Text]) -> Text {
  if parts.is_empty() { "-" } else { parts.join(" + ") }
}
