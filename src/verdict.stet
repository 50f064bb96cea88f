// Decides whether a gear train drives, reverses, is in neutral or is locked up. The solver only
// proposes. Each answer is checked on every call, by a motion that shows what can turn or by a
// balance of torques that shows what can't.
import ./balance
import ./fraction { Fraction }
import ./linear { Solutions, Term, Vector, entry, max_vector_size, only }
import ./train { Member, Train, allows }

// A ratio is the turns of the input for one turn of the output.
pub type Verdict = drive(Fraction) | reverse_drive(Fraction) | neutral | lockup(Held)

// The shafts that can't turn.
pub type Held = input | output | both

pub fn Verdict.ratio(self) -> Fraction? {
  match self {
    :drive(ratio) | :reverse_drive(ratio) => ratio
    :neutral | :lockup(_) => none
  }
}

pub spec fn can_turn(train: Train, member: Member) -> Bool {
  any speeds: Vector { allows(train, speeds) and entry(speeds, member) != 0 }
}

pub spec fn is_locked(train: Train) -> Bool {
  not can_turn(train, train.input) or not can_turn(train, train.output)
}

// The output can turn while the input stands still.
pub spec fn is_output_free(train: Train) -> Bool {
  any speeds: Vector {
    allows(train, speeds) and entry(speeds, train.input) == 0 and entry(speeds, train.output) != 0
  }
}

pub spec fn is_neutral(train: Train) -> Bool { not is_locked(train) and is_output_free(train) }
pub spec fn drives(train: Train) -> Bool { not is_locked(train) and not is_output_free(train) }

// In every motion that suits all the links, the two shafts' speeds are in this ratio.
pub spec fn has_ratio(train: Train, ratio: Fraction) -> Bool {
  every speeds: Vector {
    if allows(train, speeds) {
      entry(speeds, train.input) * ratio.denominator.value()
        == entry(speeds, train.output) * ratio.numerator.value()
    }
  }
}

pub fn judge(train: Train) -> Verdict {
  claim match result {
    :drive(ratio) => has_ratio(train, ratio) and ratio.numerator.value() > 0
    :reverse_drive(ratio) => has_ratio(train, ratio) and ratio.numerator.value() < 0
    :neutral => not is_locked(train) and is_output_free(train)
    :lockup(:input) => not can_turn(train, train.input) and can_turn(train, train.output)
    :lockup(:output) => can_turn(train, train.input) and not can_turn(train, train.output)
    :lockup(:both) => not can_turn(train, train.input) and not can_turn(train, train.output)
  }

  claim (result.ratio() is none) == (is_locked(train) or is_output_free(train))

  // A proof about a train that has been judged can give each of its members a speed.
  claim train.member_count <= max_vector_size

  motions = train.motions()
  does_output_turn = find_turning(train, motions, train.output) is not none
  sample = find_turning(train, motions, train.input)
    else return :lockup(if does_output_turn { :input } else { :both })

  if not does_output_turn { return :lockup(:output) }
  if can_coast(train, motions) { return :neutral }

  ratio = Fraction.of(sample[train.input], sample[train.output])
  confirm_ratio(train, ratio)
  if ratio.is_negative() { :reverse_drive(ratio) } else { :drive(ratio) }
}

// Returns a motion in which `member` turns.
fn find_turning(train: Train, motions: Solutions, member: Member) -> Vector? {
  claim (result is not none) == can_turn(train, member)
  claim if result is some(speeds) { entry(speeds, member) != 0 }

  speeds = motions.find_nonzero(member) else {
    if not balance.is_kept_at_zero(train, only(member)) { panic("a held member can take torque") }
    return none
  }

  if not train.is_motion(speeds) or speeds[member].is_zero() { panic("the solver finds motions") }
  speeds
}

fn can_coast(train: Train, motions: Solutions) -> Bool {
  claim if result { is_output_free(train) }

  speeds = motions.where_zero(only(train.input)).find_nonzero(train.output) else return false
  is_coasting = speeds[train.input].is_zero() and not speeds[train.output].is_zero()
  if not train.is_motion(speeds) or not is_coasting { panic("the solver finds motions") }
  true
}

fn confirm_ratio(train: Train, ratio: Fraction) {
  claim has_ratio(train, ratio)

  if not balance.is_kept_at_zero(train, outside_torques(train, ratio)) {
    panic("a train with a ratio can carry a load")
  }
}

// The torques of the engine and the load, in the proportion that does no net work at this ratio.
fn outside_torques(train: Train, ratio: Fraction) -> List<Term> {
  [
    Term { unknown: train.input, coefficient: ratio.denominator },
    Term { unknown: train.output, coefficient: ratio.numerator.neg() },
  ]
}
