// The speed of each shaft and planet, as a multiple of the input's.
import ./fraction { Fraction }
import ./linear { Vector, entry }
import ./train { Member, Train, allows }
import ./verdict { can_turn, is_output_free, judge }

// Returns none if the input can't turn, or if the member can turn without it.
pub fn of(train: Train, member: Member) -> Fraction? {
  claim if result is some(speed) {
    every speeds: Vector {
      if allows(train, speeds) {
        entry(speeds, member) * speed.denominator.value()
          == entry(speeds, train.input) * speed.numerator.value()
      }
    }
  }

  claim (result is none)
    == (not can_turn(train, train.input) or is_output_free(Train { ..train, output: member }))

  // Judging the member as if it were the output gives a speed the same check as a ratio.
  match judge(Train { ..train, output: member }) {
    :drive(ratio) | :reverse_drive(ratio) => Fraction.of(ratio.denominator, ratio.numerator)
    :lockup(:output) => Fraction.whole(0)
    :neutral | :lockup(:input) | :lockup(:both) => none
  }
}
