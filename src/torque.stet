// The torques on each member at a steady speed with no friction, as multiples of the engine's.
import ./balance
import ./fraction { Fraction }
import ./linear { Sum, Term }
import ./train { Member, Train, casing }
import ./verdict { outside_torques }

// A part is a gearset, a band or a clutch.
pub type Source = engine | load | mountings | part(Text)

// A positive amount pushes the way that the input turns. There's no amount where parts share a load
// in a way that depends on their stiffness, as two bands on one drum do.
pub data Torque { member: Member, source: Source, amount: Fraction? }

// `ratio` has to be the train's own, since a train without one carries no load.
pub fn all(train: Train, ratio: Fraction) -> List<Torque> {
  balances = balance.balances(train, outside_torques(train, ratio))
  multiple = train.links.size
  var torques = List<Torque>()
  for (member, source), sum in torque_sums(train, ratio) {
    // When the multiple of the outside torques is 1, the engine's is the ratio's denominator.
    amount = balances.value_of(sum, multiple).map(value => {
      Fraction.of(value.numerator, value.denominator.mul(ratio.denominator))
    })

    torques.push(Torque { member, source, amount })
  }

  torques
}

// Expresses each torque in the unknowns of `balance.balances`. A gearset's meshes are added
// together, so that its carrier gets one torque.
fn torque_sums(train: Train, ratio: Fraction) -> Map<(Member, Source), Sum> {
  multiple = train.links.size
  var sums = Map<(Member, Source), Sum>()
  sums[(train.input, :engine)] = [Term { unknown: multiple, coefficient: ratio.denominator }]
  for at, link in train.links {
    for torque in link.equation() {
      term = Term { unknown: at, coefficient: torque.coefficient }
      sums.get_or_insert((torque.unknown, :part(link.part())), []).push(term)
    }
  }

  sums[(train.output, :load)] = [Term { unknown: multiple, coefficient: ratio.numerator.neg() }]
  reaction = ratio.numerator.sub(ratio.denominator)
  sums[(casing, :mountings)] = [Term { unknown: multiple, coefficient: reaction }]
  sums
}
