// Why it's enough to set apart each kind's heaviest items. Take any rival bill, and set apart as
// many of each kind as it does. The flat fees then come to no more, and the ordinary bags are no
// heavier, since no start of the list has more of them. That holds even if the rival's bags weigh
// more.
part of special_items

// Of two selections from a list that's heaviest first, one that never gets ahead is no heavier.
proof fn later_are_lighter<T: Exact, U: Exact>(
  xs: [T],
  ys: [U],
  x_weight: fn(T) -> Int,
  y_weight: fn(U) -> Int,
  keeps_x: fn(T) -> Bool,
  keeps_y: fn(U) -> Bool,
) {
  require xs.size == ys.size
  require every at, x in xs {
    every earlier in 0..(at + 1) { y_weight(ys[earlier]) >= x_weight(x) }
  }

  require every count in 0..(xs.size + 1) {
    xs[..count].count(keeps_x) <= ys[..count].count(keeps_y)
  }

  claim is_no_heavier(xs.filter(keeps_x).map(x_weight), ys.filter(keeps_y).map(y_weight))

  last = xs.size - 1
  if last >= 0 {
    later_are_lighter(xs[..last], ys[..last], x_weight, y_weight, keeps_x, keeps_y)
    prove xs.count(keeps_x) <= ys.count(keeps_y) by {
      prove xs[..xs.size].count(keeps_x) <= ys[..xs.size].count(keeps_y)
    }

    prove every y in ys.filter(keeps_y) { y_weight(y) >= x_weight(xs[last]) }
  }
}

pub proof fn Lineup.most_apart_leaves_least(self, apart: [Size]) {
  require @is_choice(apart)

  spec most = @most()
  claim is_no_heavier(@weights(most), @weights(apart))

  prove every count in 0..(@entries.size + 1) {
    @entries[..count].count(entry => is_kept(entry, most))
      <= @entries[..count].count(entry => is_kept(entry, apart))
  }

  later_are_lighter(
    @entries,
    @entries,
    entry => entry.bag.kg.units,
    entry => entry.bag.kg.units,
    entry => is_kept(entry, most),
    entry => is_kept(entry, apart),
  )
}

pub proof fn Lineup.other_bags_stay_ordinary(
  self,
  tariff: Tariff,
  travelers: [Traveler],
  apart: [Size],
) {
  require @is_for(tariff, travelers), @is_choice(apart)
  claim is_no_heavier(weights_of(without_items(@bags())), @weights(apart))

  bags = @bags()
  prove every at, entry in @entries { bags[at].kind is not none or is_kept(entry, apart) } by {
    prove @groups[entry.group].is_for(tariff, travelers)
  }

  prove every count in 0..(@entries.size + 1) {
    bags[..count].count(bag => bag.kind is none)
      <= @entries[..count].count(entry => is_kept(entry, apart))
  }

  later_are_lighter(
    bags,
    @entries,
    bag => bag.kg.units,
    entry => entry.bag.kg.units,
    bag => bag.kind is none,
    entry => is_kept(entry, apart),
  )
}

spec fn Lineup.group_of(self, charge: Charge) -> Int {
  opaque

  @groups.find_where(group => group.kind == charge.bag.kind) else @groups.size
}

spec fn Lineup.is_in_line(self, rival: [Charge]) -> Bool {
  rival.size == @entries.size and every at, charge in rival {
    charge.bag.kind == @entries[at].bag.kind and @group_of(charge) == @entries[at].group
  }
}

spec fn Lineup.set_apart_by(self, rival: [Charge], group: Int) -> Int {
  rival.count(charge => @group_of(charge) == group and charge.way is not :ordinary)
}

spec fn Lineup.flat_in(self, rival: [Charge], group: Int) -> Int {
  rival.count(charge => @group_of(charge) == group and charge.way is :flat_fee(_))
}

// The choice that sets apart as many of each kind as the rival, and all that travel for nothing.
pub spec fn Lineup.choice_like(self, rival: [Charge]) -> List<Size> {
  opaque

  claim result.size == @groups.size and every at, group in @groups {
    result[at] == max(group.fewest(), min(@set_apart_by(rival, at), group.most()))
  }

  range_list(0, @groups.size).map(at => if @groups.get(at) is some(group) {
    Size(max(group.fewest(), min(@set_apart_by(rival, at), group.most())))
  } else {
    Size(0)
  })
}

proof fn Lineup.group_by_rank(self, apart: [Size], group: Int, count: Int) {
  require @is_choice(apart), 0 <= group < @groups.size, 0 <= count <= @entries.size
  claim @entries[..count].count(entry => entry.group == group and is_kept(entry, apart))
    == max(count_in(@entries[..count], group) - apart[group], 0)
  claim @entries[..count].sum(entry => if entry.group == group { fee_in(entry, apart) } else { 0 })
    == @groups[group].fee_units()
      * max(min(count_in(@entries[..count], group), apart[group]) - @groups[group].places.size, 0)

  if count > 0 { @group_by_rank(apart, group, count - 1) }
}

proof fn Lineup.group_by_way(self, rival: [Charge], group: Int, count: Int) {
  require @is_in_line(rival), 0 <= count <= rival.size
  claim count_in(@entries[..count], group)
    == @set_apart_by(rival[..count], group)
      + rival[..count].count(charge => @group_of(charge) == group and charge.way is :ordinary)

  if count > 0 { @group_by_way(rival, group, count - 1) }
}

// The rival has no more items on free places than there are places, and pays for the others.
proof fn Lineup.rival_pays_beyond_places(
  self,
  rival: [Charge],
  tariff: Tariff,
  travelers: [Traveler],
  group: Int,
) {
  require @is_for(tariff, travelers), @is_in_line(rival), 0 <= group < @groups.size
  require follows_item_rules(rival, tariff, travelers)
  claim @set_apart_by(rival, group) <= @groups[group].places.size + @flat_in(rival, group)
  claim @set_apart_by(rival, group) <= @groups[group].most()
  claim rival.sum(charge => if @group_of(charge) == group { flat_fee_of(charge) } else { 0 })
    == @groups[group].fee_units() * @flat_in(rival, group)

  own = @groups[group]
  prove own.is_for(tariff, travelers)
  prove every charge in rival {
    if @group_of(charge) == group { charge.bag.kind == own.kind }
  }

  prove every charge in rival {
    if @group_of(charge) == group and charge.way is :flat_fee(fee) { own.fee == fee }
  }

  free = rival.filter(charge => @group_of(charge) == group and charge.way is :free_place(_))
  prove every charge in free { own.places.has(place_of(charge)) }
  pigeonhole(free, charge => place_of(charge), own.places)
  @flat_fees_in(rival, group, own.fee_units())
}

spec fn place_of(charge: Charge) -> Place {
  Place {
    traveler: charge.traveler,
    source: if charge.way is :free_place(source) { source } else { :prepaid },
  }
}

proof fn Lineup.flat_fees_in(self, rival: [Charge], group: Int, fee: Int) {
  require every charge in rival {
    if @group_of(charge) == group and charge.way is :flat_fee(paid) { paid.units == fee }
  }

  claim rival.sum(charge => if @group_of(charge) == group { flat_fee_of(charge) } else { 0 })
    == fee * @flat_in(rival, group)

  if rival.size > 0 { @flat_fees_in(rival[..rival.size - 1], group, fee) }
}

proof fn Lineup.first_groups_keep_no_more(
  self,
  rival: [Charge],
  apart: [Size],
  groups: Int,
  count: Int,
) {
  require @is_in_line(rival),
    @is_choice(apart),
    0 <= groups <= @groups.size,
    0 <= count <= rival.size
  require every at, number in apart { number >= @set_apart_by(rival, at) }
  claim @entries[..count].count(entry => entry.group < groups and is_kept(entry, apart))
    <= rival[..count].count(charge => @group_of(charge) < groups and charge.way is :ordinary)

  if groups > 0 {
    group = groups - 1
    @first_groups_keep_no_more(rival, apart, group, count)
    @group_by_rank(apart, group, count)
    @group_by_way(rival, group, count)
    prove @entries[..count].count(entry => entry.group < groups and is_kept(entry, apart))
      == @entries[..count].count(entry => entry.group < group and is_kept(entry, apart))
        + @entries[..count].count(entry => entry.group == group and is_kept(entry, apart))
    prove rival[..count].count(charge => @group_of(charge) < groups and charge.way is :ordinary)
      == rival[..count].count(charge => @group_of(charge) < group and charge.way is :ordinary)
        + rival[..count].count(charge => @group_of(charge) == group and charge.way is :ordinary)
  }
}

proof fn Lineup.first_groups_pay_no_more(
  self,
  rival: [Charge],
  tariff: Tariff,
  travelers: [Traveler],
  groups: Int,
) {
  require @is_for(tariff, travelers), @is_in_line(rival), 0 <= groups <= @groups.size
  require follows_item_rules(rival, tariff, travelers)

  spec apart = @choice_like(rival)
  claim @entries.sum(entry => if entry.group < groups { fee_in(entry, apart) } else { 0 })
    <= rival.sum(charge => if @group_of(charge) < groups { flat_fee_of(charge) } else { 0 })

  if groups > 0 {
    group = groups - 1
    own = @groups[group]
    @first_groups_pay_no_more(rival, tariff, travelers, group)
    @group_by_rank(apart, group, @entries.size)
    @rival_pays_beyond_places(rival, tariff, travelers, group)
    scaling_keeps_order(
      max(apart[group] - own.places.size, 0),
      @flat_in(rival, group),
      own.fee_units(),
    )
    prove @entries.sum(entry => if entry.group == group { fee_in(entry, apart) } else { 0 })
      <= rival.sum(charge => if @group_of(charge) == group { flat_fee_of(charge) } else { 0 })
    prove @entries.sum(entry => if entry.group < groups { fee_in(entry, apart) } else { 0 })
      == @entries.sum(entry => if entry.group < group { fee_in(entry, apart) } else { 0 })
        + @entries.sum(entry => if entry.group == group { fee_in(entry, apart) } else { 0 })
    prove rival.sum(charge => if @group_of(charge) < groups { flat_fee_of(charge) } else { 0 })
      == rival.sum(charge => if @group_of(charge) < group { flat_fee_of(charge) } else { 0 })
        + rival.sum(charge => if @group_of(charge) == group { flat_fee_of(charge) } else { 0 })
  }
}

pub proof fn Lineup.a_choice_does_as_well(
  self,
  rival: [Charge],
  tariff: Tariff,
  travelers: [Traveler],
) {
  require @is_for(tariff, travelers), are_alike_or_heavier(bags_of(rival), @bags())
  require follows_item_rules(rival, tariff, travelers)

  spec apart = @choice_like(rival)
  claim @is_choice(apart)
  claim @flat(apart) <= rival.sum(charge => flat_fee_of(charge))
  claim is_no_heavier(@weights(apart), weights_of(bags_of(ordinary_in(rival))))

  prove @is_in_line(rival)
  prove @is_choice(apart)
  @first_groups_pay_no_more(rival, tariff, travelers, @groups.size)
  prove @flat(apart)
    == @entries.sum(entry => if entry.group < @groups.size { fee_in(entry, apart) } else { 0 })
  prove every at, number in apart { number >= @set_apart_by(rival, at) } by {
    @rival_pays_beyond_places(rival, tariff, travelers, at)
  }

  prove every count in 0..(rival.size + 1) {
    @entries[..count].count(entry => is_kept(entry, apart))
      <= rival[..count].count(charge => charge.way is :ordinary)
  } by {
    @first_groups_keep_no_more(rival, apart, @groups.size, count)
    count_same(
      @entries[..count],
      entry => is_kept(entry, apart),
      entry => entry.group < @groups.size and is_kept(entry, apart),
    )
  }

  later_are_lighter(
    @entries,
    rival,
    entry => entry.bag.kg.units,
    charge => charge.bag.kg.units,
    entry => is_kept(entry, apart),
    charge => charge.way is :ordinary,
  )
}
