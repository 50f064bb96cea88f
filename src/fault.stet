// The single faults that a box can have, and what each does to its gear train.
part proofs/fault

import big { Integer }
import ./fraction { Fraction, is_same_quotient }
import ./gearbox { Gearbox, Planet }
import ./linear { Vector, entry, max_vector_size }
import ./train {
  GearKind, Link, Member, Mesh, Teeth, Tie, Train, allows, casing, is_motion, obeys, permits, rolls,
}
import ./verdict { Verdict, can_idle, can_turn, drives, has_ratio, is_fixed_at, judge }

// The gear on `shaft` in every mesh that has this kind and this count of teeth.
pub data Wheel { kind: GearKind, shaft: Member, teeth: Teeth }

pub type Fault =
  | slipping(Tie)          // a band, a clutch or a freewheel never holds
  | stuck(Tie)             // a band, a clutch or a freewheel never releases
  | stripped(Mesh)         // two gears no longer mesh
  | broken(Planet)         // a planet meshes with nothing
  | seized(Planet)         // a planet can't turn on its pin
  | stripped_wheel(Wheel)  // a sun or a ring loses several meshes at once
  | snapped_input          // the engine is parted from its shaft
  | snapped_output         // the load is parted from its shaft
  | sheared(Member)        // a drum's bands, clutches and freewheels are parted from its gearing
  | backward(Tie)          // a freewheel is fitted with its two shafts swapped

pub spec fn Fault.breaks_shaft(self) -> Bool {
  self is :snapped_input | :snapped_output | :sheared(_)
}

spec fn is_on(mesh: Mesh, wheel: Wheel) -> Bool {
  mesh.kind == wheel.kind and mesh.member == wheel.shaft and mesh.teeth == wheel.teeth
}

pub spec fn can_have(box: Gearbox, fault: Fault) -> Bool {
  match fault {
    :slipping(tie) | :stuck(tie) => box.controls.has(tie) or box.freewheels.has(tie)
    :stripped(mesh) => box.meshes.has(mesh)
    :broken(planet) | :seized(planet) => box.planets.has(planet)
    :stripped_wheel(wheel) =>
      wheel.kind != :planet and box.meshes.count(mesh => is_on(mesh, wheel)) >= 2
    :snapped_input => box.input < box.names.size
    :snapped_output => box.output < box.names.size
    :sheared(drum) => casing < drum < box.names.size
      and drum != box.input
      and drum != box.output
      and (any tie in box.controls + box.freewheels { tie.first == drum or tie.second == drum })
      and ((any mesh in box.meshes { mesh.member == drum })
        or any planet in box.planets { planet.carrier == drum })
    :backward(freewheel) => box.freewheels.has(freewheel)
  }
}

pub fn all(box: Gearbox) -> List<Fault> {
  claim every fault: Fault { result.has(fault) == can_have(box, fault) }

  failed_couplings(box)
    + box.meshes.map(mesh => Fault.stripped(mesh))
    + box.planets.map(planet => Fault.broken(planet))
    + box.planets.map(planet => Fault.seized(planet))
    + shared_wheels(box).map(wheel => Fault.stripped_wheel(wheel))
    + broken_shafts(box)
    + box.freewheels.map(freewheel => Fault.backward(freewheel))
}

// Returns each band, clutch and freewheel as never holding, and then as never releasing.
fn failed_couplings(box: Gearbox) -> List<Fault> {
  claim every fault: Fault {
    result.has(fault) == (can_have(box, fault) and fault is :slipping(_) | :stuck(_))
  }

  couplings = box.couplings()
  couplings.map(tie => Fault.slipping(tie)) + couplings.map(tie => Fault.stuck(tie))
}

// Returns the suns and rings that have several meshes, in the order of their first.
fn shared_wheels(box: Gearbox) -> List<Wheel> {
  claim every wheel: Wheel { result.has(wheel) == can_have(box, :stripped_wheel(wheel)) }

  var wheels = List<Wheel>()
  for at, mesh in box.meshes {
    invariant every wheel: Wheel {
      wheels.has(wheel)
        == (can_have(box, :stripped_wheel(wheel))
          and any done in box.meshes[..at] { is_on(done, wheel) })
    }

    wheel = wheel_of(mesh)
    if wheel.kind != :planet and box.meshes.count(other => wheel_of(other) == wheel) >= 2 {
      wheels.push_unique(wheel)
    }
  }

  wheels
}

fn wheel_of(mesh: Mesh) -> Wheel {
  Wheel { kind: mesh.kind, shaft: mesh.member, teeth: mesh.teeth }
}

// Returns the faults that break a shaft, in the order in which the file introduces the shafts.
fn broken_shafts(box: Gearbox) -> List<Fault> {
  claim every fault: Fault {
    result.has(fault) == (can_have(box, fault) and fault.breaks_shaft())
  }

  var faults = List<Fault>()
  for member in 0..box.names.size {
    invariant every fault: Fault {
      faults.has(fault)
        == (can_have(box, fault) and match fault {
          :snapped_input => box.input < member
          :snapped_output => box.output < member
          :sheared(drum) => drum < member
          else => false
        })
    }

    if member == box.input { faults.push(:snapped_input) }
    if member == box.output { faults.push(:snapped_output) }
    if can_shear(box, member) { faults.push(:sheared(member)) }
  }

  faults
}

fn can_shear(box: Gearbox, member: Member) -> Bool {
  has_gearing = box.meshes.any(mesh => mesh.member == member)
    or box.planets.any(planet => planet.carrier == member)
  has_coupling = acts_on(box.controls, member) or acts_on(box.freewheels, member)
  has_gearing and has_coupling and not [casing, box.input, box.output].has(member)
}

fn acts_on(ties: [Tie], member: Member) -> Bool {
  ties.any(tie => [tie.first, tie.second].has(member))
}

// The speed at one end of a tie, once `drum` has sheared.
spec fn end_speed(train: Train, drum: Member, end: Member, speeds: Vector) -> Int {
  entry(speeds, if end == drum { train.member_count } else { end })
}

spec fn freewheels_permit(train: Train, fault: Fault, speeds: Vector) -> Bool {
  every freewheel in train.freewheels {
    match fault {
      :slipping(tie) => freewheel == tie or permits(freewheel, speeds)
      :sheared(drum) => end_speed(train, drum, freewheel.first, speeds)
        >= end_speed(train, drum, freewheel.second, speeds)
      :backward(tie) if freewheel == tie => entry(speeds, tie.first) <= entry(speeds, tie.second)
      else => permits(freewheel, speeds)
    }
  }
}

// Whether the members can turn at these speeds once the train has the fault.
pub spec fn allows_with(train: Train, fault: Fault, speeds: Vector) -> Bool {
  entry(speeds, casing) == 0 and freewheels_permit(train, fault, speeds) and match fault {
    :slipping(tie) => every link in train.links { link == :tie(tie) or obeys(link, speeds) }
    :stripped(mesh) => every link in train.links { link == :mesh(mesh) or obeys(link, speeds) }
    :broken(planet) => every link in train.links {
      (link is :mesh(mesh) and (mesh.member == planet.member or mesh.planet == planet.member))
        or obeys(link, speeds)
    }
    :stuck(tie) => allows(train, speeds) and obeys(:tie(tie), speeds)
    :seized(planet) =>
      allows(train, speeds) and entry(speeds, planet.member) == entry(speeds, planet.carrier)
    :stripped_wheel(wheel) => every link in train.links {
      (link is :mesh(mesh) and is_on(mesh, wheel)) or obeys(link, speeds)
    }
    :snapped_input | :snapped_output => allows(train, speeds)
    :sheared(drum) => every link in train.links {
      match link {
        :mesh(mesh) => rolls(mesh, speeds)
        :tie(tie) =>
          end_speed(train, drum, tie.first, speeds) == end_speed(train, drum, tie.second, speeds)
      }
    }
    :backward(_) => every link in train.links { obeys(link, speeds) }
  }
}

// The piece that breaks off a shaft is a new member, which is numbered after the others.
pub fn Fault.damage(self, train: Train) -> Train {
  claim result.member_count == train.member_count + if @breaks_shaft() { 1 } else { 0 }
  claim result.input == if self is :snapped_input { train.member_count } else { train.input }
  claim result.output == if self is :snapped_output { train.member_count } else { train.output }
  claim every speeds: Vector { allows(result, speeds) == allows_with(train, self, speeds) }
  claim result.freewheels.size <= train.freewheels.size

  piece = train.member_count
  match self {
    :slipping(tie) => without_freewheel(without_links(train, link => link == :tie(tie)), tie)
    :stuck(tie) => with_tie(train, tie)
    :stripped(mesh) => without_links(train, link => link == :mesh(mesh))
    :broken(planet) => without_links(train, link => is_mesh_of(link, planet))
    :seized(planet) =>
      with_tie(train, Tie { name: planet.gearset, first: planet.member, second: planet.carrier })
    :stripped_wheel(wheel) =>
      without_links(train, link => link is :mesh(mesh) and wheel_of(mesh) == wheel)
    :snapped_input => Train { ..train, member_count: piece + 1, input: piece }
    :snapped_output => Train { ..train, member_count: piece + 1, output: piece }
    :sheared(drum) => Train {
      ..train,
      member_count: piece + 1,
      links: train.links.map(link => move_tie(link, drum, piece)),
      freewheels: train.freewheels.map(freewheel => move_ends(freewheel, drum, piece)),
    }
    :backward(tie) => Train {
      ..train,
      freewheels: train.freewheels.map(other => if other == tie { swap_ends(tie) } else { other }),
    }
  }
}

fn with_tie(train: Train, tie: Tie) -> Train {
  Train { ..train, links: train.links + [Link.tie(tie)] }
}

fn without_links(train: Train, is_lost: fn(Link) -> Bool) -> Train {
  Train { ..train, links: train.links.filter(link => not is_lost(link)) }
}

fn without_freewheel(take train: Train, freewheel: Tie) -> Train {
  Train { ..train, freewheels: train.freewheels.filter(other => other != freewheel) }
}

fn is_mesh_of(link: Link, planet: Planet) -> Bool {
  link is :mesh(mesh) and [mesh.member, mesh.planet].has(planet.member)
}

fn move_tie(link: Link, from: Member, to: Member) -> Link {
  :tie(tie) = link else return link
  :tie(move_ends(tie, from, to))
}

fn move_ends(tie: Tie, from: Member, to: Member) -> Tie {
  first = if tie.first == from { to } else { tie.first }
  second = if tie.second == from { to } else { tie.second }
  Tie { ..tie, first, second }
}

fn swap_ends(tie: Tie) -> Tie { Tie { ..tie, first: tie.second, second: tie.first } }

// The verdicts on a train without a fault and with it.
pub data Effect { sound: Verdict, faulty: Verdict }

pub fn Fault.effect_on(self, train: Train) -> Effect {
  spec damaged = @damage(train)
  claim result.sound == judge(train) and result.faulty == judge(damaged)
  claim (result.sound.ratio() is not none) == drives(train)

  // A car never goes the wrong way, and only a freewheel can give it a wrong ratio.
  claim if result.sound.ratio() is some(before) and result.faulty.ratio() is some(after) {
    (before.numerator.value() > 0) == (after.numerator.value() > 0)
      and (before == after or not train.freewheels.is_empty())
  }

  // A broken shaft holds nothing, and a snapped one passes no drive. These don't rely on the broken
  // piece being modeled rightly.
  claim if @breaks_shaft() and can_turn(train, train.input) { can_turn(damaged, damaged.input) }
  claim if @breaks_shaft() and can_turn(train, train.output) { can_turn(damaged, damaged.output) }
  claim if self is :snapped_input | :snapped_output { not drives(damaged) }

  if not train.counts_every_member() { panic("a box refers only to members that it has") }

  sound = judge(train)
  faulty = judge(@damage(train))

  // The proof of direction needs a verdict on `union_of`, which is a third train for this fault.
  if self is :backward(freewheel) { _ = judge(without_freewheel(train, freewheel)) }

  proof if sound.ratio() is some(before) and faulty.ratio() is some(after) {
    keeps_direction(self, train, damaged, before, after)
  }

  proof if @breaks_shaft() { holds_nothing(self, train, damaged) }
  proof if self is :snapped_input | :snapped_output { passes_no_drive(self, train, damaged) }
  Effect { sound, faulty }
}
