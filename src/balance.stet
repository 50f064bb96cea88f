// Solves the torque equations of a gear train. Links do no work, so if they can balance some
// torques from outside, those do no work in any motion. A balance therefore rules motions out.
import big { Integer }
import ./linear { Solutions, Sum, Term, Vector, entry, only, total, zeros }
import ./train { Member, Train, allows, casing }

// Finds the loads on the links that balance a multiple of the torques in `outside`, whose unknowns
// are members. The result has an unknown for the load on each link, and then one for that multiple.
fn balances(train: Train, outside: Sum) -> Solutions {
  sources = train.links.map(link => link.equation()) + [outside]
  var net_torques = List.filled(train.member_count, List<Term>())
  for source, torques in sources {
    for torque in torques {
      net_torques[torque.unknown].push(Term { unknown: source, coefficient: torque.coefficient })
    }
  }

  // The mountings take whatever is left on the casing.
  var solutions = Solutions.all(sources.size)
  for member, net_torque in net_torques {
    if member != casing { solutions = solutions.where_zero(net_torque) }
  }

  solutions
}

// Returns true if a balance shows that this sum of speeds is 0 in every motion. The balance is
// checked, so a slip in the solver can't make that answer wrong.
pub fn is_kept_at_zero(train: Train, sum: Sum) -> Bool {
  claim if result {
    every speeds: Vector {
      if allows(train, speeds) { total(sum, speeds) == 0 }
    }
  }

  loads = balances(train, sum).find_nonzero(train.links.size) else return false
  is_balance(train, sum, loads)
}

// `loads` is laid out as a solution from `balances` is.
fn is_balance(train: Train, outside: Sum, loads: Vector) -> Bool {
  claim if result {
    every speeds: Vector {
      if allows(train, speeds) { total(outside, speeds) == 0 }
    }
  }

  var net = zeros(train.member_count)
  for at, link in train.links {
    invariant every speeds: Vector {
      if allows(train, speeds) { power(net, speeds) == 0 }
    }

    add_torques(edit net, link.equation(), loads[at])
  }

  multiple = loads[train.links.size]
  add_torques(edit net, outside, multiple)
  not multiple.is_zero() and is_all_on_casing(net)
}

// The rate at which a torque on each member does work.
spec fn power(torques: [Integer], speeds: [Integer]) -> Int {
  range_list(0, torques.size).sum(member => entry(torques, member) * entry(speeds, member))
}

fn add_torques(edit net: Vector, torques: Sum, load: Integer) {
  claim every speeds: Vector {
    power(net, speeds) == power(old net, speeds) + load.value() * total(torques, speeds)
  }

  for torque in torques {
    add_torque(edit net, torque.unknown, torque.coefficient.mul(load))
  }
}

fn add_torque(edit net: Vector, member: Member, amount: Integer) {
  claim every speeds: Vector {
    power(net, speeds) == power(old net, speeds) + amount.value() * entry(speeds, member)
  }

  net[member] = net[member].add(amount)
  prove every speeds: Vector {
    power(net, speeds) == power(old net, speeds) + amount.value() * entry(speeds, member)
  } by {
    power_of_one_change(old net, net, member, speeds)
  }
}

proof fn power_of_one_change(before: [Integer], after: [Integer], member: Int, speeds: [Integer]) {
  require 0 <= member < before.size, after.size == before.size
  require every other in 0..before.size { other == member or after[other] == before[other] }
  claim power(after, speeds) - power(before, speeds)
    == (entry(after, member) - entry(before, member)) * entry(speeds, member)

  sum_differs_at(
    range_list(0, before.size),
    member,
    other => entry(after, other) * entry(speeds, other),
    other => entry(before, other) * entry(speeds, other),
  )
}

fn is_all_on_casing(net: Vector) -> Bool {
  claim if result {
    every speeds: Vector {
      if entry(speeds, casing) == 0 { power(net, speeds) == 0 }
    }
  }

  for member, torque in net {
    if member != casing and not torque.is_zero() { return false }
  }

  true
}
