// Decides whether a gear train drives, reverses, is in neutral or is locked up.
part proofs/verdict

import ./fraction { Fraction, is_same_quotient }
import ./linear { Cone, Sum, Term, Vector, entry, max_vector_size, only, total }
import ./train { Member, Train, is_motion }

// A ratio is the turns of the input for one turn of the output.
pub type Verdict =
  | drive(Fraction, Overrun)
  | reverse_drive(Fraction, Overrun)
  | neutral
  | lockup(Held)

// Whether the car can run away from the engine, or is held back by it.
pub type Overrun = coasts | brakes

// The shafts that can't turn.
pub type Held = input | output | both

pub fn Verdict.ratio(self) -> Fraction? {
  match self {
    :drive(ratio, _) | :reverse_drive(ratio, _) => ratio
    :neutral | :lockup(_) => none
  }
}

pub fn Verdict.overrun(self) -> Overrun? {
  match self {
    :drive(_, overrun) | :reverse_drive(_, overrun) => overrun
    :neutral | :lockup(_) => none
  }
}

// The words for a result, as in the chart.
pub table describe(verdict: Verdict) -> Str {
  :drive(_, :brakes)         => "drive"
  :drive(_, :coasts)         => "drive (coasts)"
  :reverse_drive(_, :brakes) => "reverse"
  :reverse_drive(_, :coasts) => "reverse (coasts)"
  :neutral                   => "neutral"
  :lockup(:input)            => "lockup (input held)"
  :lockup(:output)           => "lockup (output held)"
  :lockup(:both)             => "lockup"
}

// The engine never turns backward.
pub spec fn can_turn(train: Train, member: Member) -> Bool {
  any speeds: Vector {
    is_motion(train, speeds) and entry(speeds, train.input) >= 0 and entry(speeds, member) != 0
  }
}

pub spec fn is_locked(train: Train) -> Bool {
  not can_turn(train, train.input) or not can_turn(train, train.output)
}

// The engine can turn while the output stands still.
pub spec fn can_idle(train: Train) -> Bool {
  any speeds: Vector {
    is_motion(train, speeds) and entry(speeds, train.input) > 0 and entry(speeds, train.output) == 0
  }
}

// The output can turn while the engine stands still. Any amount of that motion can be added to
// another, so nothing limits the output's speed.
pub spec fn can_run_away(train: Train) -> Bool {
  any speeds: Vector {
    is_motion(train, speeds)
      and entry(speeds, train.input) == 0
      and entry(speeds, train.output) != 0
  }
}

pub spec fn is_neutral(train: Train) -> Bool { not is_locked(train) and can_idle(train) }
pub spec fn drives(train: Train) -> Bool { not is_locked(train) and not can_idle(train) }

// This is 0 if the shafts turn at the ratio, and positive if the output turns that way but faster.
pub spec fn lead(train: Train, ratio: Fraction, speeds: Vector) -> Int {
  entry(speeds, train.output) * ratio.numerator.value()
    - entry(speeds, train.input) * ratio.denominator.value()
}

// The ratio suits all the links and freewheels together, and the output can't turn any slower.
pub spec fn has_ratio(train: Train, ratio: Fraction) -> Bool {
  (any speeds: Vector {
    is_motion(train, speeds) and entry(speeds, train.input) > 0 and lead(train, ratio, speeds) == 0
  })
    and every speeds: Vector {
      if is_motion(train, speeds) { lead(train, ratio, speeds) >= 0 }
    }
}

// The shafts are at this ratio in every motion.
pub spec fn is_fixed_at(train: Train, ratio: Fraction) -> Bool {
  every speeds: Vector {
    if is_motion(train, speeds) { lead(train, ratio, speeds) == 0 }
  }
}

pub fn judge(train: Train) -> Verdict {
  claim match result {
    :drive(ratio, _) => has_ratio(train, ratio) and ratio.numerator.value() > 0
    :reverse_drive(ratio, _) => has_ratio(train, ratio) and ratio.numerator.value() < 0
    :neutral => not is_locked(train) and can_idle(train)
    :lockup(:input) => not can_turn(train, train.input) and can_turn(train, train.output)
    :lockup(:output) => can_turn(train, train.input) and not can_turn(train, train.output)
    :lockup(:both) => not can_turn(train, train.input) and not can_turn(train, train.output)
  }

  claim (result.ratio() is none) == (is_locked(train) or can_idle(train))
  claim every ratio: Fraction { has_ratio(train, ratio) == (result.ratio() == ratio) }
  claim if result.overrun() is some(overrun) { (overrun is :coasts) == can_run_away(train) }

  // Only a freewheel lets the output run ahead of its ratio.
  claim if train.freewheels.is_empty() and result.ratio() is some(ratio) {
    is_fixed_at(train, ratio) and result.overrun() is some(:brakes)
  }

  // A proof about a train that has been judged can give each of its members a speed.
  claim train.member_count <= max_vector_size

  motions = train.motions()
  is_output_held = not does_output_turn(train, motions)
  slowest =
    find_slowest(train, motions) else return :lockup(if is_output_held { :both } else { :input })

  if is_output_held { return :lockup(:output) }
  if slowest[train.output].is_zero() { return :neutral }

  ratio = Fraction.of(slowest[train.input], slowest[train.output])
  proof slowest_gives_ratio(train, slowest, ratio)
  proof ratio_is_unique(train, ratio)
  overrun = overrun_of(train, motions)
  if ratio.is_negative() { :reverse_drive(ratio, overrun) } else { :drive(ratio, overrun) }
}

fn does_output_turn(train: Train, motions: Cone) -> Bool {
  proved require every speeds: Vector { motions.has(speeds) == is_motion(train, speeds) }
  claim result == can_turn(train, train.output)

  not motions.where_not_negative(only(train.input)).is_always_zero(only(train.output))
}

// Returns a motion in which the engine turns, and the output is as slow as it can then be.
fn find_slowest(train: Train, motions: Cone) -> Vector? {
  proved require every speeds: Vector { motions.has(speeds) == is_motion(train, speeds) }
  proved require motions.limits.size == train.freewheels.size
  claim (result is not none) == can_turn(train, train.input)
  claim if result is some(slowest) { is_slowest(train, slowest) }

  motions.nearest_zero(only(train.output), only(train.input))
}

fn overrun_of(train: Train, motions: Cone) -> Overrun {
  proved require every speeds: Vector { motions.has(speeds) == is_motion(train, speeds) }
  claim (result is :coasts) == can_run_away(train)

  stalled = motions.where_zero(only(train.input))
  if stalled.is_always_zero(only(train.output)) { :brakes } else { :coasts }
}

// Returns a sum of speeds that's 0 when the train turns at this ratio.
pub fn ratio_equation(train: Train, ratio: Fraction) -> Sum {
  claim every speeds: Vector { total(result, speeds) == lead(train, ratio, speeds) }

  [
    Term { unknown: train.output, coefficient: ratio.numerator },
    Term { unknown: train.input, coefficient: ratio.denominator.neg() },
  ]
}
