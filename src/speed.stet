// The speed of each shaft and planet, as a multiple of the input's.
import ./fraction { Fraction }
import ./linear { Vector, entry }
import ./train { Member, Train, allows }
import ./verdict { can_turn, is_output_free, judge }

// In every motion, the member turns at this multiple of the input's speed.
pub spec fn turns_at(train: Train, member: Member, speed: Fraction) -> Bool {
  every speeds: Vector {
    if allows(train, speeds) {
      entry(speeds, member) * speed.denominator.value()
        == entry(speeds, train.input) * speed.numerator.value()
    }
  }
}

// The input can turn, and the member can't turn without it.
pub spec fn is_settled(train: Train, member: Member) -> Bool {
  can_turn(train, train.input) and not is_output_free(Train { ..train, output: member })
}

pub fn of(train: Train, member: Member) -> Fraction? {
  claim if result is some(speed) { turns_at(train, member, speed) }
  claim (result is not none) == is_settled(train, member)

  // Judging the member as if it were the output gives a speed the same check as a ratio.
  match judge(Train { ..train, output: member }) {
    :drive(ratio) | :reverse_drive(ratio) => Fraction.of(ratio.denominator, ratio.numerator)
    :lockup(:output) => Fraction.whole(0)
    :neutral | :lockup(:input) | :lockup(:both) => none
  }
}
