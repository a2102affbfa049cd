// Why a lineup's charges follow the rules for items, and how many choices it has.
part of special_items

spec fn count_in(entries: [Entry], group: Int) -> Int {
  entries.count(entry => entry.group == group)
}

// Each entry is in its kind's group, and knows its rank there.
spec fn are_grouped(entries: [Entry], groups: [Group]) -> Bool {
  groups.all_distinct(group => group.kind)
    and (every at, group in groups { group.size == count_in(entries, at) })
    and every at, entry in entries {
      entry.group < groups.size
        and groups[entry.group].kind == entry.bag.kind
        and entry.rank == count_in(entries[..at], entry.group)
        and entry.fee_apart.units
          == if entry.rank < groups[entry.group].places.size {
            0
          } else {
            groups[entry.group].fee_units()
          }
    }
}

spec fn Group.fee_units(self) -> Int {
  if @fee is some(fee) { fee.units } else { 0 }
}

proof fn count_by_kind(entries: [Entry], bags: [Bag], kinds: [Text?], group: Int, count: Int) {
  require entries.size == bags.size, 0 <= count <= bags.size
  require kinds.all_distinct(kind => kind), 0 <= group < kinds.size
  require every at, entry in entries {
    entry.group < kinds.size and kinds[entry.group] == bags[at].kind
  }

  claim count_in(entries[..count], group) == bags[..count].count(bag => bag.kind == kinds[group])

  if count > 0 { count_by_kind(entries, bags, kinds, group, count - 1) }
}

// The charge is what the choice gives this entry, if it's set apart.
spec fn Lineup.is_charge_apart(self, charge: Charge, entry: Entry) -> Bool {
  group = @groups.get(entry.group) else return false
  pays_for_way_and_size(charge, @sizes) and match charge.way {
    :ordinary => false
    :free_place(source) => group.places.get(entry.rank)
      == Place { traveler: charge.traveler, source }
    :flat_fee(fee) => group.fee == fee
  }
}

pub spec fn Lineup.are_items_charged(self, charges: [Charge]) -> Bool {
  opaque

  charges.size <= @entries.size and every at, charge in charges {
    charge.way is :ordinary or @is_charge_apart(charge, @entries[at])
  }
}

pub proof fn Lineup.charges_follow_item_rules(
  self,
  charges: [Charge],
  tariff: Tariff,
  travelers: [Traveler],
) {
  require @is_for(tariff, travelers), @are_items_charged(charges)
  require charges_each_once(charges, @bags(), @traveler_count)
  claim follows_item_rules(charges, tariff, travelers)

  prove every at, charge in charges {
    charge.way is :ordinary or is_item_charge(charge, tariff, travelers)
  } by {
    prove @groups[@entries[at].group].is_for(tariff, travelers)
  }

  prove every j, later in @entries {
    every i in 0..j {
      if @entries[i].group == later.group { @entries[i].rank < later.rank }
    }
  } by {
    prove count_in(@entries[..i + 1], later.group) <= count_in(@entries[..j], later.group)
  }

  prove no_place_is_shared(charges)
}

pub proof fn cost_by_way(charges: [Charge], sizes: Sizes) {
  require every charge in charges {
    charge.way is :ordinary or pays_for_way_and_size(charge, sizes)
  }

  spec ordinary = ordinary_in(charges)
  claim cost(charges) - size_cost(bags_of(charges), sizes)
    == cost(ordinary)
      - size_cost(bags_of(ordinary), sizes)
      + charges.sum(charge => flat_fee_of(charge))

  if charges.size > 0 { cost_by_way(charges[..charges.size - 1], sizes) }
}

proof fn Lineup.each_bag_at_most_doubles(self, group: Int) {
  require 0 <= group <= @groups.size
  decreases @groups.size - group
  claim @choices_from(group) <= Int(2).power(@entries.count(entry => entry.group >= group))

  if group < @groups.size {
    @each_bag_at_most_doubles(group + 1)
    own = count_in(@entries, group)
    later = @entries.count(entry => entry.group >= group + 1)
    prove @entries.count(entry => entry.group >= group) == own + later
    power_of_sum(2, own, later)
    doubling_outgrows(own)
    product_grows(
      @groups[group].choices(),
      Int(2).power(own),
      @choices_from(group + 1),
      Int(2).power(later),
    )
  }
}

proof fn doubling_outgrows(n: Int) {
  require n >= 0
  claim n + 1 <= Int(2).power(n)

  if n > 0 { doubling_outgrows(n - 1) }
}

proof fn product_grows(a: Int, larger_a: Int, b: Int, larger_b: Int) {
  require 0 <= a <= larger_a, 0 <= b <= larger_b
  claim a * b <= larger_a * larger_b
}

pub proof fn Lineup.few_bags_have_few_choices(self) {
  claim if @entries.size <= 14 { @choices_from(0) <= 16_384 }

  @each_bag_at_most_doubles(0)
  if @entries.size <= 14 {
    power_grows_with_exponent(2, @entries.count(entry => entry.group >= 0), 14)
  }
}

// With up to 40 bags, from 0 to 40 items of a kind can be set apart, which is at most 41 numbers.
// Each of three kinds multiplies the choices by that.
pub const most_choices_of_three_kinds = 41 * 41 * 41

proof fn Lineup.each_kind_multiplies(self, group: Int) {
  require 0 <= group <= @groups.size, @entries.size <= 40
  require every it in @groups { it.kind is not none or it.fee is none }
  decreases @groups.size - group
  claim @choices_from(group) <= Int(41).power(@groups[group..].count(it => it.kind is not none))

  if group < @groups.size { @each_kind_multiplies(group + 1) }
}

pub proof fn Lineup.no_items_have_one_choice(self, tariff: Tariff, travelers: [Traveler]) {
  require @is_for(tariff, travelers), are_of_kinds(@bags(), [])
  claim every group in @groups { group.fewest() == group.most() }
}

proof fn Lineup.groups_are_of_kinds(self, kinds: [Text]) {
  require are_of_kinds(@bags(), kinds)
  claim every at, group in @groups {
    if group.kind is some(kind) { kinds.has(kind) }
  } by {
    prove any entry in @entries { entry.group == at }
    prove every i, entry in @entries { @bags()[i].kind == entry.bag.kind }
  }
}

pub proof fn Lineup.few_kinds_have_few_choices(
  self,
  tariff: Tariff,
  travelers: [Traveler],
  kinds: [Text],
) {
  require @is_for(tariff, travelers),
    @entries.size <= 40,
    kinds.size <= 3,
    are_of_kinds(@bags(), kinds)
  claim @choices_from(0) <= most_choices_of_three_kinds

  @groups_are_of_kinds(kinds)
  named = @groups.filter(it => it.kind is not none)
  pigeonhole(named, it => it.kind, kinds.map(kind => some(kind)))
  @each_kind_multiplies(0)
  power_grows_with_exponent(41, named.size, 3)
}
