// A gear train is a gearbox in one state: its turning members, and the links that bind them just
// now. The spec functions here say what the mechanism can do, and the solver is proved against
// them.
import big { Integer }
import ./linear { Cone, Solutions, Sum, Term, Vector, entry, only, total }

// A shaft or a planet, by number.
pub type Member = Size

// The case of the box is a member that never turns.
pub const casing: Member = 0

pub type Teeth = Int where it >= 1

// A ring's teeth face inward, and the others' face outward.
pub type GearKind = sun | ring | planet

// A gear on `member` meshes with a planet whose pin is on `carrier`.
pub data Mesh {
  gearset: Text,
  kind: GearKind,
  member: Member,
  teeth: Teeth,
  planet: Member,
  planet_teeth: Teeth,
  carrier: Member,
}

// Two members turn as one. A band is a tie to the casing. A freewheel is a tie that lets its first
// member overrun its second. `place` only orders the answers, and counts the ties that come earlier
// in the box's file.
pub data Tie { name: Text, first: Member, second: Member, place: Size = 0 }

pub type Link = mesh(Mesh) | tie(Tie)

pub data Train {
  member_count: Size,
  input: Member,
  output: Member,
  links: List<Link>,
  freewheels: List<Tie> = [],
}

// Seen from the carrier, both gears pass the same number of teeth. A ring turns the same way as its
// planet, and any other gear turns the opposite way.
pub spec fn rolls(mesh: Mesh, speeds: [Integer]) -> Bool {
  passed = mesh.teeth * (entry(speeds, mesh.member) - entry(speeds, mesh.carrier))
  planet_passed = mesh.planet_teeth * (entry(speeds, mesh.planet) - entry(speeds, mesh.carrier))
  if mesh.kind is :ring { passed == planet_passed } else { passed == -planet_passed }
}

pub spec fn obeys(link: Link, speeds: [Integer]) -> Bool {
  match link {
    :mesh(mesh) => rolls(mesh, speeds)
    :tie(tie) => entry(speeds, tie.first) == entry(speeds, tie.second)
  }
}

pub spec fn permits(freewheel: Tie, speeds: [Integer]) -> Bool {
  entry(speeds, freewheel.first) >= entry(speeds, freewheel.second)
}

// Whether the members can turn at these speeds. Whole numbers cover fractional speeds too, since
// the unit of time is free.
pub spec fn allows(train: Train, speeds: [Integer]) -> Bool {
  entry(speeds, casing) == 0
    and (every link in train.links { obeys(link, speeds) })
    and every freewheel in train.freewheels { permits(freewheel, speeds) }
}

// A motion has one speed for each member.
pub spec fn is_motion(train: Train, speeds: Vector) -> Bool {
  speeds.size == train.member_count and allows(train, speeds)
}

// Whether no member has the number `member_count` or above, so that a new one can take it.
pub fn Train.counts_every_member(self) -> Bool {
  max(@input, @output) < @member_count
    and @links.all(link => link.last_member() < @member_count)
    and @freewheels.all(freewheel => max(freewheel.first, freewheel.second) < @member_count)
}

fn Link.last_member(self) -> Member {
  match self {
    :mesh(mesh) => max(mesh.member, max(mesh.planet, mesh.carrier))
    :tie(tie) => max(tie.first, tie.second)
  }
}

// The name of the gearset, band or clutch that makes this link.
pub fn Link.part(self) -> Str {
  match self {
    :mesh(mesh) => mesh.gearset
    :tie(tie) => tie.name
  }
}

// Returns a sum of speeds that the link keeps at 0. A link does no work, so the coefficients are
// also the proportions of the torques that it puts on those members.
pub fn Link.equation(self) -> Sum {
  claim every speeds: Vector { (total(result, speeds) == 0) == obeys(self, speeds) }

  match self {
    :mesh(mesh) => {
      teeth = Integer.from_int(if mesh.kind is :ring { -mesh.teeth } else { mesh.teeth })
      planet_teeth = Integer.from_int(mesh.planet_teeth)
      [
        Term { unknown: mesh.member, coefficient: teeth },
        Term { unknown: mesh.planet, coefficient: planet_teeth },
        Term { unknown: mesh.carrier, coefficient: teeth.add(planet_teeth).neg() },
      ]
    }
    :tie(tie) => tie.slip()
  }
}

// Returns how much faster the first member turns than the second.
fn Tie.slip(self) -> Sum {
  claim every speeds: Vector {
    total(result, speeds) == entry(speeds, @first) - entry(speeds, @second)
  }

  [
    Term { unknown: @first, coefficient: Integer.from_int(1) },
    Term { unknown: @second, coefficient: Integer.from_int(-1) },
  ]
}

// Solves the speed equations. The unknowns are the members' speeds.
pub fn Train.motions(self) -> Cone {
  claim every speeds: Vector { result.has(speeds) == is_motion(self, speeds) }
  claim result.limits.size == @freewheels.size

  var solutions = Solutions.all(@member_count).where_zero(only(casing))
  for link in @links { solutions = solutions.where_zero(link.equation()) }
  Cone { solutions, limits: @freewheels.map(freewheel => freewheel.slip()) }
}
