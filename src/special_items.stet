// Sorts a party's bags by kind, and charges for the items that don't travel as ordinary bags.
//
// A lighter bag never costs more than a heavier one, so it's always a kind's heaviest items that
// are set apart: first for its free places, and then for its flat fee. One number for each kind
// therefore says how every bag travels. Lists of those numbers are called `apart`.
import ./charge { Charge, Sizes, Way }
import ./party { Bag, Source, Traveler }
import ./tariff { Kg, Money, Price, SpecialItem, Tariff }

// A traveler's free place for one item.
pub data Place { traveler: Size, source: Source }

// The bags of one kind. Those without a kind are a group too, which has no places and no fee.
pub data Group { kind: Text?, size: Size, places: List<Place>, fee: Price? }

pub data Entry {
  bag: Bag,
  group: Size,
  rank: Size,        // how many bags of its group come before it
  fee_apart: Money,  // what it pays if it's set apart, which is nothing on a free place
}

// The accepted bags, in the receipt's order.
pub type Lineup {
  pub readonly groups: List<Group>,
  pub readonly entries: List<Entry>,
  pub readonly traveler_count: Int where it > 0,
  sizes: Sizes,
}

pub fn Lineup.new(tariff: Tariff, travelers: [Traveler], bags: [Bag]) -> Lineup {
  var kinds = List<Text?>()
  for bag in bags { kinds.push_unique(bag.kind) }

  groups = kinds.map(kind => {
    item = terms_for(tariff, kind)
    size = bags.count(bag => bag.kind == kind)
    Group { kind, size, places: free_places(item, travelers), fee: item.fee }
  })

  entries = List.filled_by(bags.size, at => {
    group = kinds.find(bags[at].kind) else panic("each kind is listed")
    rank = bags[..at].count(earlier => earlier.kind == bags[at].kind)
    fee_apart = if rank >= groups[group].places.size and groups[group].fee is some(fee) {
      Money(fee)
    } else {
      0
    }

    Entry { bag: bags[at], group, rank, fee_apart }
  })

  sizes = Sizes { oversize: tariff.oversize, special_items: tariff.special_items }
  Lineup { groups, entries, traveler_count: travelers.size, sizes }
}

fn terms_for(tariff: Tariff, kind: Text?) -> SpecialItem {
  name = kind else return SpecialItem {}
  tariff.special_items.get(name) else panic("the party's kinds were checked")
}

// Lists the places for one kind, in the order in which they're taken.
fn free_places(item: SpecialItem, travelers: [Traveler]) -> List<Place> {
  var by_fare = List<Place>(), by_membership = List<Place>()
  for at, traveler in travelers {
    if item.free_fares.has(traveler.fare) { by_fare.push(Place { traveler: at, source: :fare }) }
    if traveler.membership is some(name) and item.free_memberships.has(name) {
      by_membership.push(Place { traveler: at, source: :membership })
    }
  }

  by_fare + by_membership
}

// The items that can travel for nothing are always set apart.
pub fn Group.fewest_apart(self) -> Size {
  if @fee == 0 { @size } else { min(@places.size, @size) }
}

pub fn Group.most_apart(self) -> Size {
  if @fee is none { min(@places.size, @size) } else { @size }
}

pub fn Group.counts_apart(self) -> List<Size> {
  fewest = @fewest_apart()
  List.filled_by(@most_apart() - fewest + 1, more => Size(fewest + more))
}

pub fn Entry.is_ordinary(self, apart: [Size]) -> Bool { @rank >= apart[@group] }

pub fn Lineup.ordinary_bags(self, apart: [Size]) -> List<Bag> {
  @entries.filter(entry => entry.is_ordinary(apart)).map(entry => entry.bag)
}

pub fn Lineup.ordinary_weights(self, apart: [Size]) -> List<Kg> {
  @entries.filter_map(entry => if entry.is_ordinary(apart) { Kg(entry.bag.kg) } else { none })
}

pub fn Lineup.flat_fees(self, apart: [Size]) -> Money {
  @entries.sum(entry => if entry.is_ordinary(apart) { Money(0) } else { entry.fee_apart })
}

// These are the same however the bags travel.
pub fn Lineup.size_fees(self) -> Money { @entries.sum(entry => Money(@sizes.fee_for(entry.bag))) }

// Returns a charge for each bag, given those for the ordinary ones.
pub fn Lineup.charges(self, apart: [Size], ordinary: [Charge]) -> List<Charge> {
  var charges = List<Charge>(), ordinary_count = 0, flat_count = 0
  for entry in @entries {
    group = @groups[entry.group]
    if entry.is_ordinary(apart) {
      charges.push(ordinary[ordinary_count])
      ordinary_count += 1
    } else if group.places.get(entry.rank) is some(place) {
      charges.push(@charge(entry.bag, place.traveler, :free_place(place.source)))
    } else {
      fee = group.fee else panic("only a flat fee sets more items apart than there are places")
      charges.push(@charge(entry.bag, flat_count % @traveler_count, :flat_fee(fee)))
      flat_count += 1
    }
  }

  charges
}

fn Lineup.charge(self, bag: Bag, traveler: Size, way: Way) -> Charge {
  Charge { bag, traveler, way, covers: [], oversize_fee: @sizes.fee_for(bag) }
}
