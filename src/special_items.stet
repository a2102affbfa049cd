// Sorts a party's bags by kind, and charges for the items that don't travel as ordinary bags.
//
// A lighter bag never costs more than a heavier one, so it's always a kind's heaviest items that
// are set apart: first for its free places, and then for its flat fee. One number for each kind
// therefore says how every bag travels. Lists of those numbers are called `apart`.
part proofs/choices, proofs/heaviest_apart

import ./charge {
  Charge, Sizes, Way, are_alike_or_heavier, bags_of, charges_each_once, cost, flat_fee_of,
  is_heaviest_first, is_no_heavier, ordinary_in, pays_for_size, size_cost, sizes_in, weights_of,
}
import ./ordinary { are_weights }
import ./party { Bag, Source, Traveler }
import ./tariff { Kg, Money, Price, SpecialItem, Tariff, tenths }

// The tariff's terms for a kind. A bag without one has no flat fee and no free places.
pub spec fn terms(tariff: Tariff, kind: Text?) -> SpecialItem {
  name = kind else return SpecialItem {}
  tariff.special_items.get(name) else SpecialItem {}
}

pub spec fn has_place(item: SpecialItem, traveler: Traveler, source: Source) -> Bool {
  match source {
    :fare => item.free_fares.has(traveler.fare)
    :membership => traveler.membership is some(name) and item.free_memberships.has(name)
    :prepaid => false
  }
}

// The item uses no allowance, and pays nothing for a piece or for its weight.
pub spec fn pays_for_way_and_size(charge: Charge, sizes: Sizes) -> Bool {
  charge.covers.is_empty()
    and charge.extra_fee == 0
    and charge.heavy_fee == 0
    and charge.weight_fee == 0
    and pays_for_size(charge, sizes)
}

// The item is on a free place that its own traveler has for its kind, or pays its kind's flat fee.
pub spec fn is_item_charge(charge: Charge, tariff: Tariff, travelers: [Traveler]) -> Bool {
  item = terms(tariff, charge.bag.kind)
  pays_for_way_and_size(charge, sizes_in(tariff)) and match charge.way {
    :ordinary => false
    :free_place(source) =>
      travelers.get(charge.traveler) is some(traveler) and has_place(item, traveler, source)
    :flat_fee(fee) => item.fee == fee
  }
}

pub spec fn no_place_is_shared(charges: [Charge]) -> Bool {
  every j, later in charges {
    every i in 0..j {
      if later.way is :free_place(_) and charges[i].bag.kind == later.bag.kind {
        charges[i].way != later.way or charges[i].traveler != later.traveler
      }
    }
  }
}

// The charges that aren't for ordinary bags are at the tariff's prices. They needn't be good ones.
pub spec fn follows_item_rules(charges: [Charge], tariff: Tariff, travelers: [Traveler]) -> Bool {
  opaque

  no_place_is_shared(charges) and every charge in charges {
    charge.way is :ordinary or is_item_charge(charge, tariff, travelers)
  }
}

pub spec fn without_items(bags: [Bag]) -> List<Bag> { bags.filter(bag => bag.kind is none) }

pub spec fn are_of_kinds(bags: [Bag], kinds: [Text]) -> Bool {
  every bag in bags {
    if bag.kind is some(kind) { kinds.has(kind) }
  }
}

// A traveler's free place for one item.
pub data Place { traveler: Size, source: Source }

// The bags of one kind. Those without a kind are a group too, which has no places and no fee.
pub data Group { kind: Text?, size: Size, places: List<Place>, fee: Price? }

pub data Entry {
  bag: Bag,
  group: Size,
  rank: Size,        // how many bags of its group come before it
  fee_apart: Money,  // what it pays if it's set apart, which is nothing on a free place
}

// The accepted bags, in the receipt's order.
pub type Lineup {
  pub readonly groups: List<Group>,
  pub readonly entries: List<Entry>,
  pub readonly traveler_count: Int where it > 0,
  pub readonly sizes: Sizes,
}
  claim are_grouped(@entries, @groups) and is_heaviest_first(@bags())
  claim every group in @groups {
    group.size > 0 and every place in group.places { place.traveler < @traveler_count }
  }

pub spec fn Lineup.bags(self) -> List<Bag> { @entries.map(entry => entry.bag) }

pub spec fn Lineup.is_for(self, tariff: Tariff, travelers: [Traveler]) -> Bool {
  @traveler_count == travelers.size
    and identical(@sizes, sizes_in(tariff))
    and every group in @groups { group.is_for(tariff, travelers) }
}

spec fn Group.is_for(self, tariff: Tariff, travelers: [Traveler]) -> Bool {
  @fee == terms(tariff, @kind).fee and lists_places(@places, terms(tariff, @kind), travelers)
}

// The list has each of the travelers' free places once, and no others.
spec fn lists_places(places: [Place], item: SpecialItem, travelers: [Traveler]) -> Bool {
  opaque

  places.all_distinct(place => place)
    and (every place in places {
      place.traveler < travelers.size and has_place(item, travelers[place.traveler], place.source)
    })
    and every at, traveler in travelers {
      every source: Source {
        if has_place(item, traveler, source) {
          any place in places { place.traveler == at and place.source == source }
        }
      }
    }
}

pub spec fn Group.fewest(self) -> Int {
  if @fee == 0 { @size } else { min(@places.size, @size) }
}

pub spec fn Group.most(self) -> Int {
  if @fee is none { min(@places.size, @size) } else { @size }
}

pub spec fn Group.choices(self) -> Int { @most() - @fewest() + 1 }

pub spec fn Lineup.is_choice(self, apart: [Size]) -> Bool {
  apart.size == @groups.size
    and every at, group in @groups { group.fewest() <= apart[at] <= group.most() }
}

// The choice that sets apart all that it can.
pub spec fn Lineup.most(self) -> List<Size> { @groups.map(group => Size(group.most())) }

// How many choices there are for this group and the later ones.
pub spec fn Lineup.choices_from(self, group: Int) -> Int {
  decreases max(@groups.size - group, 0)
  claim result >= 1

  own = @groups.get(group) else return 1
  own.choices() * @choices_from(group + 1)
}

spec fn is_kept(entry: Entry, apart: [Size]) -> Bool {
  entry.rank >= (apart.get(entry.group) else 0)
}

spec fn fee_in(entry: Entry, apart: [Size]) -> Int {
  if is_kept(entry, apart) { 0 } else { entry.fee_apart.units }
}

// The bags that a choice leaves to travel as ordinary ones.
pub spec fn Lineup.kept(self, apart: [Size]) -> List<Bag> {
  @entries.filter(entry => is_kept(entry, apart)).map(entry => entry.bag)
}

pub spec fn Lineup.weights(self, apart: [Size]) -> List<Int> {
  opaque

  claim are_weights(result) and result.size <= @entries.size

  @entries.filter(entry => is_kept(entry, apart)).map(entry => entry.bag.kg.units)
}

// A choice's flat fees, in cents.
pub spec fn Lineup.flat(self, apart: [Size]) -> Int {
  opaque

  claim result >= 0

  @entries.sum(entry => fee_in(entry, apart))
}

pub fn Lineup.new(tariff: Tariff, travelers: [Traveler], bags: [Bag]) -> Lineup {
  proved require is_heaviest_first(bags)
  claim result.bags() == bags and result.is_for(tariff, travelers)

  var kinds = List<Text?>()
  for at, bag in bags {
    invariant kinds.all_distinct(kind => kind)
    invariant every kind in kinds {
      any it in bags { it.kind == kind }
    }

    kinds.push_unique(bag.kind)
  }

  groups = kinds.map(kind => {
    item = terms_for(tariff, kind)
    size = bags.count(bag => bag.kind == kind)
    Group { kind, size, places: free_places(item, travelers), fee: item.fee }
  })

  entries = List.filled_by(bags.size, at => {
    group = kinds.find(bags[at].kind) else panic("each kind is listed")
    rank = bags[..at].count(earlier => earlier.kind == bags[at].kind)
    fee_apart = if rank >= groups[group].places.size and groups[group].fee is some(fee) {
      Money(fee)
    } else {
      0
    }

    Entry { bag: bags[at], group, rank, fee_apart }
  })

  prove every at, group in groups { group.size == count_in(entries, at) } by {
    count_by_kind(entries, bags, kinds, at, bags.size)
  }

  prove every at, entry in entries { entry.rank == count_in(entries[..at], entry.group) } by {
    count_by_kind(entries, bags, kinds, entry.group, at)
  }

  prove entries.map(entry => entry.bag) == bags
  Lineup { groups, entries, traveler_count: travelers.size, sizes: Sizes.new(tariff) }
}

fn terms_for(tariff: Tariff, kind: Text?) -> SpecialItem {
  claim result == terms(tariff, kind)

  name = kind else return SpecialItem {}
  tariff.special_items.get(name) else panic("the party's kinds were checked")
}

// Lists the places for one kind, in the order in which they're taken.
fn free_places(item: SpecialItem, travelers: [Traveler]) -> List<Place> {
  claim lists_places(result, item, travelers)

  var by_fare = List<Place>(), by_membership = List<Place>()
  for at, traveler in travelers {
    if item.free_fares.has(traveler.fare) { by_fare.push(Place { traveler: at, source: :fare }) }
    if traveler.membership is some(name) and item.free_memberships.has(name) {
      by_membership.push(Place { traveler: at, source: :membership })
    }
  }

  by_fare + by_membership
}

// The items that can travel for nothing are always set apart.
pub fn Group.fewest_apart(self) -> Size {
  if @fee == 0 { @size } else { min(@places.size, @size) }
}

pub fn Group.most_apart(self) -> Size {
  if @fee is none { min(@places.size, @size) } else { @size }
}

pub fn Group.counts_apart(self) -> List<Size> {
  claim result.size == @choices() and every at, count in result { count == @fewest() + at }

  fewest = @fewest_apart()
  List.filled_by(@most_apart() - fewest + 1, more => Size(fewest + more))
}

pub fn Entry.is_ordinary(self, apart: [Size]) -> Bool { @rank >= apart[@group] }

pub fn Lineup.ordinary_bags(self, apart: [Size]) -> List<Bag> {
  proved require @is_choice(apart)
  claim result == @kept(apart)
    and weights_of(result) == @weights(apart)
    and is_heaviest_first(result)

  @entries.filter(entry => entry.is_ordinary(apart)).map(entry => entry.bag)
}

pub fn Lineup.ordinary_weights(self, apart: [Size]) -> List<Kg> {
  proved require @is_choice(apart)
  claim tenths(result) == @weights(apart)

  @entries.filter_map(entry => if entry.is_ordinary(apart) { Kg(entry.bag.kg) } else { none })
}

pub fn Lineup.flat_fees(self, apart: [Size]) -> Money {
  proved require @is_choice(apart)
  claim result.units == @flat(apart)

  @entries.sum(entry => if entry.is_ordinary(apart) { Money(0) } else { entry.fee_apart })
}

// These are the same however the bags travel.
pub fn Lineup.size_fees(self) -> Money {
  claim result.units == size_cost(@bags(), @sizes)

  @entries.sum(entry => Money(@sizes.fee_for(entry.bag)))
}

// Returns a charge for each bag, given those for the ordinary ones.
pub fn Lineup.charges(self, apart: [Size], ordinary: [Charge]) -> List<Charge> {
  proved require @is_choice(apart) and charges_each_once(ordinary, @kept(apart), @traveler_count)
  proved require every charge in ordinary { charge.way is :ordinary }
  claim charges_each_once(result, @bags(), @traveler_count) and ordinary_in(result) == ordinary
  claim @are_items_charged(result) and result.sum(charge => flat_fee_of(charge)) == @flat(apart)

  var charges = List<Charge>(), ordinary_count = 0, flat_count = 0
  for at, entry in @entries {
    invariant charges_each_once(charges, @bags()[..at], @traveler_count)
      and @are_items_charged(charges)
    invariant ordinary_count == @entries[..at].count(it => is_kept(it, apart))
    invariant 0 <= ordinary_count <= ordinary.size
      and ordinary_in(charges) == ordinary[..ordinary_count]
    invariant charges.sum(charge => flat_fee_of(charge))
      == @entries[..at].sum(it => fee_in(it, apart))

    prove if is_kept(entry, apart) { @kept(apart).get(ordinary_count) == entry.bag } by {
      filter_join(@entries[..at], @entries[at..], it => is_kept(it, apart))
      prove @entries == @entries[..at] + @entries[at..]
    }

    group = @groups[entry.group]
    if entry.is_ordinary(apart) {
      charges.push(ordinary[ordinary_count])
      ordinary_count += 1
    } else if group.places.get(entry.rank) is some(place) {
      charges.push(@charge(entry.bag, place.traveler, :free_place(place.source)))
    } else {
      fee = group.fee else panic("only a flat fee sets more items apart than there are places")
      charges.push(@charge(entry.bag, flat_count % @traveler_count, :flat_fee(fee)))
      flat_count += 1
    }
  }

  charges
}

fn Lineup.charge(self, bag: Bag, traveler: Size, way: Way) -> Charge {
  Charge { bag, traveler, way, covers: [], oversize_fee: @sizes.fee_for(bag) }
}
