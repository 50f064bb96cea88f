// Gear trains for the tests of several modules.
import ./train { GearKind, Link, Member, Mesh, Tie, Train }
import ./verdict { judge }

// The members of `simple_train`.
pub const sun: Member = 1
pub const ring: Member = 2
pub const carrier: Member = 3
pub const planet: Member = 4

// One gearset, with a sun of 30 teeth, planets of 21 and a ring of 72.
pub fn simple_train(
  input: Member,
  output: Member,
  ties: [(Member, Member)],
  freewheels: [(Member, Member)] = [],
) -> Train {
  inner = Mesh {
    gearset: "set",
    kind: :sun,
    member: sun,
    teeth: 30,
    planet,
    planet_teeth: 21,
    carrier,
  }

  var links: List<Link> = [
    :mesh(inner),
    :mesh(Mesh { ..inner, kind: :ring, member: ring, teeth: 72 }),
  ]
  for at, (first, second) in ties { links.push(:tie(Tie { name: "tie{at}", first, second })) }
  Train { member_count: 5, input, output, links, freewheels: name_freewheels(freewheels) }
}

fn name_freewheels(pairs: [(Member, Member)]) -> List<Tie> {
  List.filled_by(pairs.size, at => Tie {
    name: "freewheel{at}",
    first: pairs[at].0,
    second: pairs[at].1,
  })
}

// Generated trains have few members and few tooth counts, so that links often repeat or conflict.
type FewMembers = Int where 0 <= it <= 5
type FewTeeth = Int where 1 <= it <= 4

// A mesh joins one of two gearsets, or has one of its own.
type Gearset = front | rear | own

pub type LinkSketch =
  | mesh(Gearset, GearKind, FewMembers, FewTeeth, FewMembers, FewTeeth, FewMembers)
  | tie(FewMembers, FewMembers)

pub data TrainSketch { links: [LinkSketch; 6], link_count: Int where 0 <= it <= 6 }

pub fn TrainSketch.train(self) -> Train {
  var links = List<Link>()
  for at, sketch in @links[..@link_count] {
    name = "part{at}"
    links.push(match sketch {
      :mesh(gearset, kind, member, teeth, pinion, planet_teeth, cage) => :mesh(Mesh {
        gearset: if gearset is :own { name } else { gearset.name },
        kind,
        member,
        teeth,
        planet: pinion,
        planet_teeth,
        carrier: cage,
      })
      :tie(first, second) => :tie(Tie { name, first, second })
    })
  }

  Train { member_count: 6, input: 1, output: 2, links }
}

pub data FreewheelSketch {
  rest: TrainSketch,
  pairs: [(FewMembers, FewMembers); 6],
  count: Int where 1 <= it <= 6,
}

pub fn FreewheelSketch.train(self) -> Train {
  pairs: List<(Member, Member)> = @pairs[..@count].map(((first, second)) => (first, second))
  Train { ..@rest.train(), freewheels: name_freewheels(pairs) }
}

// Few generated trains have a ratio, so this tries each with every input and output.
pub fn with_any_ends(train: Train) -> List<Train> {
  var trains = List<Train>()
  for input in 1..train.member_count {
    for output in 1..input { trains.push(Train { ..train, input, output }) }
  }

  trains
}

pub fn TrainSketch.trains_with_ratios(self) -> List<Train> {
  with_any_ends(@train()).filter(choice => judge(choice).ratio() is not none)
}
