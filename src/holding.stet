// Finds the freewheels that carry the load, and the torques once they do.
import ./fraction { Fraction }
import ./subsets
import ./torque { Torque }
import ./train { Link, Tie, Train }
import ./verdict { drives, judge }

// `freewheels` are those that hold.
pub data Loading { freewheels: List<Tie>, torques: List<Torque> }

// Solutions and loads both take their torques from here, so that they agree.
pub fn under_power(train: Train) -> Loading? {
  claim (result is not none) == drives(train)

  freewheels = find(train, try judge(train).ratio())
  Loading { freewheels, torques: torque.all(as_clutches(train, freewheels)) }
}

// A freewheel holds if it's in a set that gives the ratio without the others, and has none to
// spare.
fn find(train: Train, ratio: Fraction) -> List<Tie> {
  // Smaller sets come first, so a set that has one to spare contains one that's been found.
  var found = List<List<Tie>>()
  for subset in subsets.of(train.freewheels.size) {
    chosen = subset.map(at => train.freewheels[at])
    if found.any(smaller => smaller.all(freewheel => chosen.has(freewheel))) { continue }
    if judge(Train { ..copy train, freewheels: chosen }).ratio() == ratio { found.push(chosen) }
  }

  train.freewheels.filter(freewheel => found.any(set => set.has(freewheel)))
}

// Returns the train in which the freewheels that hold are clutches, and the others are gone.
fn as_clutches(train: Train, holding: [Tie]) -> Train {
  proved require drives(train)

  // The torques are never those of some other ratio.
  claim drives(result) and judge(result).ratio() == judge(train).ratio()
  claim result.freewheels.is_empty()

  links = train.links + holding.map(freewheel => Link.tie(freewheel))
  loaded = Train { ..train, links, freewheels: [] }
  if judge(loaded).ratio() != judge(train).ratio() {
    panic("the freewheels that hold give the ratio")
  }

  loaded
}
