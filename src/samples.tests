// Gear trains for the tests of several modules.
import ./train { Link, Member, Mesh, Tie, Train }

// The members of `simple_train`.
pub const sun: Member = 1
pub const ring: Member = 2
pub const carrier: Member = 3
pub const planet: Member = 4

// One gearset, with a sun of 30 teeth, planets of 21 and a ring of 72.
pub fn simple_train(input: Member, output: Member, ties: [(Member, Member)]) -> Train {
  inner = Mesh {
    gearset: "set",
    kind: :sun,
    member: sun,
    teeth: 30,
    planet,
    planet_teeth: 21,
    carrier,
  }

  var links: List<Link> = [
    :mesh(inner),
    :mesh(Mesh { ..inner, kind: :ring, member: ring, teeth: 72 }),
  ]
  for at, (first, second) in ties { links.push(:tie(Tie { name: "tie{at}", first, second })) }
  Train { member_count: 5, input, output, links }
}
