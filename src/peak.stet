// Finds the gear in which each band, clutch and freewheel carries the most torque.
import ./fraction { Fraction }
import ./gearbox { Gearbox }
import ./holding
import ./torque { Torque }
import ./train { Tie, Train }
import ./verdict { judge }

// The amount has no sign. As in a solution, there's none if the torque is shared.
pub data Peak { gear_index: Size, amount: Fraction? }

// Returns a peak for each of the box's couplings, or none if no gear uses it to drive.
pub fn all(box: Gearbox) -> List<Peak?> {
  by_gear = box.gears.map(gear => torques_in(box.train(gear.applied)))
  box.couplings.map(part => find(part, by_gear))
}

// These are a solution's torques, so a part is among them only if it's applied or holds.
fn torques_in(train: Train) -> List<Torque> {
  if judge(train).ratio() is none { return [] }
  torque.all(holding.as_clutches(train, holding.freewheels(train)))
}

fn find(part: Tie, by_gear: [List<Torque>]) -> Peak? {
  var peak: Peak? = none
  for gear_index, torques in by_gear {
    found = torques.first_where(torque => is_carried_by(torque, part)) else continue
    if peak is some(earlier) and not outweighs(found.amount, earlier.amount) { continue }
    peak = Peak { gear_index, amount: found.amount?.abs() }
  }

  peak
}

// The torque on a part's second shaft is equal and opposite.
fn is_carried_by(torque: Torque, part: Tie) -> Bool {
  torque.member == part.first and torque.source is :part(name) and name == part.name
}

// A shared torque may be more than any that has a number, so no number can be called the peak.
fn outweighs(one: Fraction?, other: Fraction?) -> Bool {
  match (one, other) {
    (_, none) => false
    (none, some(_)) => true
    (some(first), some(second)) => first.is_larger_than(second)
  }
}
