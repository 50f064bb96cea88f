// The single faults that a box can have, and what each does to its gear train.
import ./fraction { Fraction, equals_by_value }
import ./gearbox { Gearbox, Planet }
import ./linear { Vector, entry }
import ./train { Link, Mesh, Tie, Train, allows, casing, obeys }
import ./verdict { can_turn, has_ratio }

pub type Fault =
  | slipping(Tie)   // a band or a clutch never holds
  | stuck(Tie)      // a band or a clutch never releases
  | stripped(Mesh)  // two gears no longer mesh
  | broken(Planet)  // a planet meshes with nothing
  | seized(Planet)  // a planet can't turn on its pin

pub spec fn can_have(box: Gearbox, fault: Fault) -> Bool {
  match fault {
    :slipping(control) | :stuck(control) => box.controls.has(control)
    :stripped(mesh) => box.meshes.has(mesh)
    :broken(planet) | :seized(planet) => box.planets.has(planet)
  }
}

pub fn all(box: Gearbox) -> List<Fault> {
  claim every fault: Fault { result.has(fault) == can_have(box, fault) }

  box.controls.map(control => Fault.slipping(control))
    + box.controls.map(control => Fault.stuck(control))
    + box.meshes.map(mesh => Fault.stripped(mesh))
    + box.planets.map(planet => Fault.broken(planet))
    + box.planets.map(planet => Fault.seized(planet))
}

// Whether the members can turn at these speeds once the train has the fault.
pub spec fn allows_with(train: Train, fault: Fault, speeds: Vector) -> Bool {
  entry(speeds, casing) == 0 and match fault {
    :slipping(control) => every link in train.links { link == :tie(control) or obeys(link, speeds) }
    :stripped(mesh) => every link in train.links { link == :mesh(mesh) or obeys(link, speeds) }
    :broken(planet) => every link in train.links {
      (link is :mesh(mesh) and (mesh.member == planet.member or mesh.planet == planet.member))
        or obeys(link, speeds)
    }
    :stuck(control) => allows(train, speeds) and obeys(:tie(control), speeds)
    :seized(planet) =>
      allows(train, speeds) and entry(speeds, planet.member) == entry(speeds, planet.carrier)
  }
}

pub fn Fault.damage(self, train: Train) -> Train {
  claim result.input == train.input and result.output == train.output
  claim every speeds: Vector { allows(result, speeds) == allows_with(train, self, speeds) }

  links = match self {
    :slipping(control) => train.links.filter(link => link != :tie(control))
    :stripped(mesh) => train.links.filter(link => link != :mesh(mesh))
    :broken(planet) => train.links.filter(link => not is_mesh_of(link, planet))
    :stuck(control) => train.links + [Link.tie(control)]
    :seized(planet) => {
      pin = Tie { name: planet.gearset, first: planet.member, second: planet.carrier }
      train.links + [Link.tie(pin)]
    }
  }

  Train { ..train, links }
}

fn is_mesh_of(link: Link, planet: Planet) -> Bool {
  link is :mesh(mesh) and [mesh.member, mesh.planet].has(planet.member)
}

// No single fault turns one ratio into another, which is why there's no symptom for a wrong ratio.
// A fault either adds links or takes them away, so the two trains have a motion in common.
pub proof fn keeps_ratio(
  fault: Fault,
  sound: Train,
  faulty: Train,
  before: Fraction,
  after: Fraction,
) {
  require faulty == fault.damage(sound)
  require can_turn(sound, sound.output), has_ratio(sound, before)
  require can_turn(faulty, faulty.output), has_ratio(faulty, after)
  claim before == after

  equals_by_value(before, after)
  prove any speeds: Vector {
    allows(sound, speeds) and allows(faulty, speeds) and entry(speeds, sound.output) != 0
  }
}
