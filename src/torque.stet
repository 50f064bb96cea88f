// The torques on each member at a steady speed with no friction, as multiples of the engine's.
part proofs/torque

import ./fraction { Fraction }
import ./linear { Solutions, Sum, Term, Vector, entry, only, total }
import ./train { Link, Member, Train, allows, casing, obeys }
import ./verdict { drives }

// A part is a gearset, a band, a clutch or a freewheel that holds.
pub type Source = engine | load | mountings | part(Text)

// A positive amount pushes the way that the input turns. There's no amount where parts share a load
// in a way that depends on their stiffness, as two bands on one drum do.
pub data Torque { member: Member, source: Source, amount: Fraction? }

// The unknowns, called `loads`, are the load on each link and then these three torques.
fn engine_unknown(train: Train) -> Size { train.links.size }
fn load_unknown(train: Train) -> Size { train.links.size + 1 }
fn mountings_unknown(train: Train) -> Size { train.links.size + 2 }

// Each torque, as a sum of the unknowns.
type Sums = Map<(Member, Source), Sum>

// What `member` gets of a torque that's put on `target`.
spec fn on(member: Int, target: Int, torque: Int) -> Int {
  if member == target { torque } else { 0 }
}

// The torque that a unit of load on the link puts on the member. One force acts on both gears of a
// mesh, at radii that go by their teeth, and the carrier takes the reaction.
spec fn leverage(link: Link, member: Int) -> Int {
  match link {
    :mesh(mesh) => {
      radius = if mesh.kind is :ring { -mesh.teeth } else { mesh.teeth }
      on(member, mesh.member, radius)
        + on(member, mesh.planet, mesh.planet_teeth)
        - on(member, mesh.carrier, radius + mesh.planet_teeth)
    }
    :tie(tie) => on(member, tie.first, 1) - on(member, tie.second, 1)
  }
}

spec fn from_links(links: [Link], loads: Vector, member: Int) -> Int {
  link = links.last() else return 0
  at = links.size - 1
  from_links(links[..at], loads, member) + leverage(link, member) * entry(loads, at)
}

spec fn belongs_to(link: Link, name: Text) -> Bool {
  (link is :mesh(mesh) and mesh.gearset == name) or (link is :tie(tie) and tie.name == name)
}

spec fn from_part(links: [Link], loads: Vector, member: Int, name: Text) -> Int {
  link = links.last() else return 0
  at = links.size - 1
  from_part(links[..at], loads, member, name)
    + if belongs_to(link, name) { leverage(link, member) * entry(loads, at) } else { 0 }
}

// The torque that the source puts on the member under these loads.
spec fn exerted(train: Train, loads: Vector, member: Int, source: Source) -> Int {
  match source {
    :engine => on(member, train.input, entry(loads, engine_unknown(train)))
    :load => on(member, train.output, entry(loads, load_unknown(train)))
    :mountings => on(member, casing, entry(loads, mountings_unknown(train)))
    :part(name) => from_part(train.links, loads, member, name)
  }
}

spec fn net_torque(train: Train, loads: Vector, member: Int) -> Int {
  exerted(train, loads, member, :engine)
    + exerted(train, loads, member, :load)
    + exerted(train, loads, member, :mountings)
    + from_links(train.links, loads, member)
}

// Under these loads, nothing speeds up or slows down.
spec fn is_steady(train: Train, loads: Vector) -> Bool {
  loads.size == mountings_unknown(train) + 1
    and every member: Member { net_torque(train, loads, member) == 0 }
}

spec fn can_carry_load(train: Train) -> Bool {
  any loads: Vector {
    is_steady(train, loads) and entry(loads, engine_unknown(train)) != 0
  }
}

// Whether the torque is this multiple of the engine's under all steady loads.
spec fn is_always(train: Train, member: Member, source: Source, amount: Fraction) -> Bool {
  every loads: Vector {
    if is_steady(train, loads) {
      exerted(train, loads, member, source) * amount.denominator.value()
        == entry(loads, engine_unknown(train)) * amount.numerator.value()
    }
  }
}

// Whether steady loads can make the torque different multiples of the engine's.
spec fn can_vary(train: Train, member: Member, source: Source) -> Bool {
  any one: Vector {
    any other: Vector {
      is_steady(train, one)
        and is_steady(train, other)
        and exerted(train, one, member, source) * entry(other, engine_unknown(train))
          != exerted(train, other, member, source) * entry(one, engine_unknown(train))
    }
  }
}

spec fn is_right(train: Train, torque: Torque) -> Bool {
  if torque.amount is some(amount) {
    is_always(train, torque.member, torque.source, amount)
  } else {
    can_vary(train, torque.member, torque.source)
  }
}

// A value for each torque of a list, in units of which the engine's torque has `engine`.
spec data Reading { engine: Int, values: List<Int> }

// Whether the reading agrees with every amount that's given, and adds up to 0 on every member.
spec fn is_balanced(torques: [Torque], reading: Reading) -> Bool {
  reading.engine != 0
    and reading.values.size == torques.size
    and every i, torque in torques {
      if torque.amount is some(amount) {
        reading.values[i] * amount.denominator.value() == reading.engine * amount.numerator.value()
      }
    }
    and every member: Member { sum_on(member, torques, reading.values) == 0 }
}

spec fn sum_on(member: Member, torques: [Torque], values: [Int]) -> Int {
  if torques.is_empty() or values.is_empty() { return 0 }
  on(member, torques[0].member, values[0]) + sum_on(member, torques[1..], values[1..])
}

// Whether a load with this torque takes just the power that the engine gives, in every motion.
spec fn takes_all_power(train: Train, load: Fraction) -> Bool {
  every speeds: Vector {
    if allows(train, speeds) {
      entry(speeds, train.input) * load.denominator.value()
          + entry(speeds, train.output) * load.numerator.value()
        == 0
    }
  }
}

pub fn all(train: Train) -> List<Torque> {
  // A train that has no ratio carries no load.
  proved require drives(train)

  // Only links take torque here, so a freewheel that holds has to be made one.
  proved require train.freewheels.is_empty()

  // Each number is right, and a torque lacks one only if the gears don't settle it.
  claim every torque in result { is_right(train, torque) }
  claim can_carry_load(train)

  // No torque is left out.
  claim every member: Member {
    every source: Source {
      (any torque in result { torque.member == member and torque.source == source })
        or every loads: Vector { exerted(train, loads, member, source) == 0 }
    }
  }

  // The list balances, and the box neither makes nor loses power. Neither of these claims relies on
  // `leverage` being right.
  claim any reading: Reading { is_balanced(result, reading) }
  claim every torque in result {
    if torque.member == train.output and torque.source is :load {
      torque.amount is some(load) and takes_all_power(train, load)
    }
  }

  sums = torque_sums(train)
  steady = steady_loads(train, sums)
  if steady.find_nonzero(engine_unknown(train)) is none {
    panic("a train with a ratio can carry a load")
  }

  var torques = List<Torque>()
  for at, item in sums.entry_list() {
    invariant torques.size == at

    // The torques are in the order of their sums, which is how the list is shown to balance.
    invariant every i in 0..at {
      (torques[i].member, torques[i].source) == sums.entry_list()[i].key
    }

    (member, source) = item.key
    torques.push(settle(train, steady, member, source, item.value))
  }

  proof list_balances(train, sums, torques)
  prove every torque in torques {
    if torque.member == train.output and torque.source is :load {
      torque.amount is some(load) and takes_all_power(train, load)
    }
  } by {
    load_takes_all_power(train, torque)
  }

  torques
}

fn settle(train: Train, steady: Solutions, member: Member, source: Source, sum: Sum) -> Torque {
  proved require every loads: Vector { steady.has(loads) == is_steady(train, loads) }
  proved require every loads: Vector { total(sum, loads) == exerted(train, loads, member, source) }
  proved require can_carry_load(train)
  claim result.member == member and result.source == source and is_right(train, result)

  Torque { member, source, amount: steady.value_of(sum, engine_unknown(train)) }
}

// Solves for the loads under which the torques on each member add up to 0.
fn steady_loads(train: Train, sums: Sums) -> Solutions {
  proved require adds_up(train, sums)
  claim every loads: Vector { result.has(loads) == is_steady(train, loads) }

  nets = net_sums(sums, train.member_count)
  var steady = Solutions.all(mountings_unknown(train) + 1)
  for at, net in nets {
    invariant every loads: Vector {
      steady.has(loads)
        == (loads.size == mountings_unknown(train) + 1
          and every member in 0..at { net_torque(train, loads, member) == 0 })
    }

    steady = steady.where_zero(net)
  }

  steady
}

// Joins the sums of each member's torques.
fn net_sums(sums: Sums, member_count: Size) -> List<Sum> {
  claim result.size == member_count
  claim every loads: Vector {
    every member: Member {
      listed_on(sums.entry_list(), loads, member)
        == if member < member_count { total(result[member], loads) } else { 0 }
    }
  }

  var nets = List.filled(member_count, List<Term>())
  for at, item in sums.entry_list() {
    invariant nets.size == member_count
    invariant every loads: Vector {
      every member: Member {
        listed_on(sums.entry_list()[..at], loads, member)
          == if member < member_count { total(nets[member], loads) } else { 0 }
      }
    }

    nets[item.key.0].extend(item.value)
  }

  nets
}

// A gearset's meshes are added together, so that its carrier gets one torque.
fn torque_sums(train: Train) -> Sums {
  claim adds_up(train, result)
  claim every loads: Vector {
    every member: Member {
      every source: Source {
        listed(result, loads, member, source) == exerted(train, loads, member, source)
      }
    }
  }

  var sums: Sums = Map()
  add_torques(edit sums, :engine, engine_unknown(train), only(train.input))
  add_links(edit sums, train.links)
  add_torques(edit sums, :load, load_unknown(train), only(train.output))
  add_torques(edit sums, :mountings, mountings_unknown(train), only(casing))
  sums
}

fn add_links(edit sums: Sums, links: [Link]) {
  claim has_gained_links(sums, old sums, links)

  for at, link in links {
    invariant has_gained_links(sums, old sums, links[..at])

    equation = link.equation()
    prove every member: Member { share(equation, member) == leverage(link, member) }
    add_torques(edit sums, :part(link.part()), at, equation)
  }
}

// A unit of the unknown makes these `torques`, whose own unknowns are members.
fn add_torques(edit sums: Sums, source: Source, unknown: Size, torques: Sum) {
  claim has_gained(sums, old sums, source, unknown, torques)

  for at, torque in torques {
    invariant has_gained(sums, old sums, source, unknown, torques[..at])

    term = Term { unknown, coefficient: torque.coefficient }
    sums.get_or_insert((torque.unknown, source), []).push(term)
  }
}
