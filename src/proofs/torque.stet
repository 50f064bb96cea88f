// What the sums of the torques hold while they're being built, and why the torques balance.
part of torque

spec fn listed(sums: Sums, loads: Vector, member: Member, source: Source) -> Int {
  if sums.get((member, source)) is some(sum) { total(sum, loads) } else { 0 }
}

spec fn listed_on(items: [MapEntry<(Member, Source), Sum>], loads: Vector, member: Member) -> Int {
  items.sum(item => on(member, item.key.0, total(item.value, loads)))
}

spec fn adds_up(train: Train, sums: Sums) -> Bool {
  every loads: Vector {
    every member: Member {
      listed_on(sums.entry_list(), loads, member) == net_torque(train, loads, member)
    }
  }
}

spec fn share(torques: [Term], member: Member) -> Int {
  torques.sum(torque => on(member, torque.unknown, torque.coefficient.value()))
}

spec fn has_gained(
  after: Sums,
  before: Sums,
  source: Source,
  unknown: Size,
  torques: [Term],
) -> Bool {
  every loads: Vector {
    every member: Member {
      gain = share(torques, member) * entry(loads, unknown)
      listed_on(after.entry_list(), loads, member)
          == listed_on(before.entry_list(), loads, member) + gain
        and every other: Source {
          listed(after, loads, member, other)
            == listed(before, loads, member, other) + if other == source { gain } else { 0 }
        }
    }
  }
}

spec fn has_gained_links(after: Sums, before: Sums, links: [Link]) -> Bool {
  every loads: Vector {
    every member: Member {
      listed_on(after.entry_list(), loads, member)
          == listed_on(before.entry_list(), loads, member) + from_links(links, loads, member)
        and every source: Source {
          gain = if source is :part(name) { from_part(links, loads, member, name) } else { 0 }
          listed(after, loads, member, source) == listed(before, loads, member, source) + gain
        }
    }
  }
}

proof fn list_balances(train: Train, sums: Sums, torques: [Torque]) {
  require can_carry_load(train), adds_up(train, sums), torques.size == sums.size
  require every loads: Vector {
    every member: Member {
      every source: Source {
        listed(sums, loads, member, source) == exerted(train, loads, member, source)
      }
    }
  }

  require every i, torque in torques {
    (torque.member, torque.source) == sums.entry_list()[i].key and is_right(train, torque)
  }

  claim any reading: Reading { is_balanced(torques, reading) }

  items = sums.entry_list()
  prove every loads: Vector {
    if is_steady(train, loads) and entry(loads, engine_unknown(train)) != 0 {
      any reading: Reading { is_balanced(torques, reading) }
    }
  } by {
    values = items.map(item => total(item.value, loads))
    prove every i, torque in torques {
      values[i] == listed(sums, loads, torque.member, torque.source)
    }

    prove every member: Member { sum_on(member, torques, values) == 0 } by {
      sum_is_listed(member, torques, values, items, loads)
    }

    prove is_balanced(torques, Reading { engine: entry(loads, engine_unknown(train)), values })
  }
}

proof fn sum_is_listed(
  member: Member,
  torques: [Torque],
  values: [Int],
  items: [MapEntry<(Member, Source), Sum>],
  loads: Vector,
) {
  require torques.size == items.size, values.size == items.size
  require every i, item in items {
    torques[i].member == item.key.0 and values[i] == total(item.value, loads)
  }

  claim sum_on(member, torques, values) == listed_on(items, loads, member)

  if items.size > 0 {
    sum_is_listed(member, torques[1..], values[1..], items[1..], loads)
  }
}

// The rate at which the links do work on the members below `end`.
spec fn links_power(links: [Link], loads: Vector, speeds: Vector, end: Int) -> Int {
  link = links.last() else return 0
  at = links.size - 1
  links_power(links[..at], loads, speeds, end) + unit_power(link, speeds, end) * entry(loads, at)
}

spec fn unit_power(link: Link, speeds: Vector, end: Int) -> Int {
  if end <= 0 { return 0 }
  unit_power(link, speeds, end - 1) + leverage(link, end - 1) * entry(speeds, end - 1)
}

spec fn speed_below(speeds: Vector, member: Member, end: Int) -> Int {
  if member < end { entry(speeds, member) } else { 0 }
}

proof fn unit_power_by_member(link: Link, speeds: Vector, end: Int) {
  require end >= 0
  decreases end
  claim unit_power(link, speeds, end) == match link {
    :mesh(mesh) => {
      carrier = speed_below(speeds, mesh.carrier, end)
      passed = mesh.teeth * (speed_below(speeds, mesh.member, end) - carrier)
      planet_passed = mesh.planet_teeth * (speed_below(speeds, mesh.planet, end) - carrier)
      if mesh.kind is :ring { planet_passed - passed } else { planet_passed + passed }
    }
    :tie(tie) => speed_below(speeds, tie.first, end) - speed_below(speeds, tie.second, end)
  }

  if end > 0 { unit_power_by_member(link, speeds, end - 1) }
}

proof fn links_do_no_work(links: [Link], loads: Vector, speeds: Vector) {
  require every link in links { obeys(link, speeds) }
  claim links_power(links, loads, speeds, speeds.size) == 0

  if links.last() is some(link) {
    links_do_no_work(links[..links.size - 1], loads, speeds)
    unit_power_by_member(link, speeds, speeds.size)
  }
}

proof fn one_more_member(links: [Link], loads: Vector, speeds: Vector, member: Member) {
  claim links_power(links, loads, speeds, member + 1)
    == links_power(links, loads, speeds, member)
      + from_links(links, loads, member) * entry(speeds, member)

  if links.size > 0 {
    one_more_member(links[..links.size - 1], loads, speeds, member)
  }
}

proof fn steady_members_gain_no_power(train: Train, loads: Vector, speeds: Vector, end: Size) {
  require is_steady(train, loads), entry(speeds, casing) == 0
  decreases end
  claim links_power(train.links, loads, speeds, end)
      + entry(loads, engine_unknown(train)) * speed_below(speeds, train.input, end)
      + entry(loads, load_unknown(train)) * speed_below(speeds, train.output, end)
    == 0

  if end > 0 {
    steady_members_gain_no_power(train, loads, speeds, end - 1)
    one_more_member(train.links, loads, speeds, end - 1)
    prove net_torque(train, loads, end - 1) == 0
  }
}

proof fn power_is_kept(train: Train, loads: Vector, speeds: Vector) {
  require is_steady(train, loads), allows(train, speeds)
  claim entry(loads, engine_unknown(train)) * entry(speeds, train.input)
      + entry(loads, load_unknown(train)) * entry(speeds, train.output)
    == 0

  steady_members_gain_no_power(train, loads, speeds, speeds.size)
  links_do_no_work(train.links, loads, speeds)
}

proof fn load_takes_all_power(train: Train, torque: Torque) {
  require drives(train), can_carry_load(train), is_right(train, torque)
  require torque.member == train.output, torque.source is :load
  claim torque.amount is some(load) and takes_all_power(train, load)

  prove every loads: Vector {
    every speeds: Vector {
      if is_steady(train, loads) and allows(train, speeds) {
        entry(loads, engine_unknown(train)) * entry(speeds, train.input)
            + entry(loads, load_unknown(train)) * entry(speeds, train.output)
          == 0
      }
    }
  } by {
    power_is_kept(train, loads, speeds)
  }

  prove every one: Vector {
    every other: Vector {
      every speeds: Vector {
        if is_steady(train, one)
            and is_steady(train, other)
            and allows(train, speeds)
            and entry(speeds, train.output) != 0 {
          entry(one, load_unknown(train)) * entry(other, engine_unknown(train))
            == entry(other, load_unknown(train)) * entry(one, engine_unknown(train))
        }
      }
    }
  } by {
    are_in_proportion(
      entry(one, engine_unknown(train)),
      entry(one, load_unknown(train)),
      entry(other, engine_unknown(train)),
      entry(other, load_unknown(train)),
      entry(speeds, train.input),
      entry(speeds, train.output),
    )
  }

  prove not can_vary(train, train.output, :load)
}

proof fn are_in_proportion(a: Int, b: Int, c: Int, d: Int, x: Int, y: Int) {
  require y != 0, a * x + b * y == 0, c * x + d * y == 0
  claim b * c == d * a
}
