// Finds the freewheels that carry the load.
import ./subsets
import ./train { Link, Tie, Train }
import ./verdict { drives, judge }

// A freewheel holds if it's in a set that gives the ratio without the others, and has none to
// spare.
pub fn freewheels(train: Train) -> List<Tie> {
  ratio = judge(train).ratio() else return []

  // Smaller sets come first, so a set that has one to spare contains one that's been found.
  var found = List<List<Tie>>()
  for subset in subsets.of(train.freewheels.size) {
    chosen = subset.map(at => train.freewheels[at])
    if found.any(smaller => smaller.all(freewheel => chosen.has(freewheel))) { continue }
    if judge(Train { ..copy train, freewheels: chosen }).ratio() == ratio { found.push(chosen) }
  }

  train.freewheels.filter(freewheel => found.any(set => set.has(freewheel)))
}

// Returns the train in which the freewheels that hold are clutches, and the others are gone.
pub fn as_clutches(train: Train, holding: [Tie]) -> Train {
  proved require drives(train)

  // The torques are never those of some other ratio.
  claim drives(result) and judge(result).ratio() == judge(train).ratio()
  claim result.freewheels.is_empty()

  links = train.links + holding.map(freewheel => Link.tie(freewheel))
  loaded = Train { ..train, links, freewheels: [] }
  if judge(loaded).ratio() != judge(train).ratio() {
    panic("the freewheels that hold give the ratio")
  }

  loaded
}
