// What the sums of the torques hold while they're being built.
part of torque

spec fn listed(sums: Sums, loads: Vector, member: Member, source: Source) -> Int {
  if sums.get((member, source)) is some(sum) { total(sum, loads) } else { 0 }
}

spec fn listed_on(items: [MapEntry<(Member, Source), Sum>], loads: Vector, member: Member) -> Int {
  items.sum(item => on(member, item.key.0, total(item.value, loads)))
}

spec fn adds_up(train: Train, sums: Sums) -> Bool {
  every loads: Vector {
    every member: Member {
      listed_on(sums.entry_list(), loads, member) == net_torque(train, loads, member)
    }
  }
}

spec fn share(torques: [Term], member: Member) -> Int {
  torques.sum(torque => on(member, torque.unknown, torque.coefficient.value()))
}

spec fn has_gained(
  after: Sums,
  before: Sums,
  source: Source,
  unknown: Size,
  torques: [Term],
) -> Bool {
  every loads: Vector {
    every member: Member {
      gain = share(torques, member) * entry(loads, unknown)
      listed_on(after.entry_list(), loads, member)
          == listed_on(before.entry_list(), loads, member) + gain
        and every other: Source {
          listed(after, loads, member, other)
            == listed(before, loads, member, other) + if other == source { gain } else { 0 }
        }
    }
  }
}

spec fn has_gained_links(after: Sums, before: Sums, links: [Link]) -> Bool {
  every loads: Vector {
    every member: Member {
      listed_on(after.entry_list(), loads, member)
          == listed_on(before.entry_list(), loads, member) + from_links(links, loads, member)
        and every source: Source {
          gain = if source is :part(name) { from_part(links, loads, member, name) } else { 0 }
          listed(after, loads, member, source) == listed(before, loads, member, source) + gain
        }
    }
  }
}
