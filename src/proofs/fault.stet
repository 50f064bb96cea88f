// Why no fault reverses a gear, and why a broken shaft can only free things. For each fault there's
// a train, the union, that can do just what the sound one or the faulty one can. If both of those
// drive then so does the union, and both agree with its ratio.
part of fault

// Whatever the engine and the load can do in `tight`, they can do in `loose`.
spec fn covers(loose: Train, tight: Train) -> Bool {
  every speeds: Vector {
    if is_motion(tight, speeds) {
      any same: Vector {
        is_motion(loose, same) and have_same_ends(loose, same, tight, speeds)
      }
    }
  }
}

spec fn have_same_ends(one: Train, speeds: Vector, other: Train, other_speeds: Vector) -> Bool {
  entry(speeds, one.input) == entry(other_speeds, other.input)
    and entry(speeds, one.output) == entry(other_speeds, other.output)
}

proof fn ratios_agree(loose: Train, tight: Train, one: Fraction, other: Fraction) {
  require covers(loose, tight), has_ratio(loose, one), has_ratio(tight, other)

  spec agree = (one.numerator.value() > 0) == (other.numerator.value() > 0)
    and (one == other or not is_fixed_at(loose, one) or not is_fixed_at(tight, other))
  claim agree

  prove every speeds: Vector {
    every same: Vector {
      if is_motion(tight, speeds)
          and entry(speeds, tight.input) > 0
          and is_motion(loose, same)
          and have_same_ends(loose, same, tight, speeds) {
        agree
      }
    }
  } by {
    if is_fixed_at(loose, one) and is_fixed_at(tight, other) {
      is_same_quotient(one, other, entry(speeds, tight.input), entry(speeds, tight.output))
    }
  }
}

spec fn speed_of(speeds: Vector, member: Int) -> Integer {
  claim result.value() == entry(speeds, member)

  if 0 <= member < speeds.size { speeds[member] } else { Integer.from_int(0) }
}

// Returns the same speeds for the members below `piece`, and `speed` for that one.
spec fn with_piece(speeds: Vector, piece: Member, speed: Integer) -> Vector {
  opaque

  require piece < max_vector_size
  claim every member in 0..piece { entry(result, member) == entry(speeds, member) }
  claim entry(result, piece) == speed.value() and result.size == piece + 1

  List.filled_by(piece + 1, member => if member == piece {
    speed
  } else {
    speed_of(speeds, member)
  })
}

proof fn pieces_can_turn_together(fault: Fault, sound: Train, faulty: Train) {
  require sound.counts_every_member(), faulty == fault.damage(sound)
  require faulty.member_count <= max_vector_size
  require fault.breaks_shaft()
  claim covers(faulty, sound)

  prove every speeds: Vector {
    if is_motion(sound, speeds) {
      any same: Vector {
        is_motion(faulty, same) and have_same_ends(faulty, same, sound, speeds)
      }
    }
  } by {
    shaft = match fault {
      :sheared(drum) => drum
      :snapped_input => sound.input
      else => sound.output
    }

    together = with_piece(speeds, sound.member_count, speed_of(speeds, shaft))
    prove allows_with(sound, fault, together)
  }
}

// A fault rules motions out, lets more in, or swaps those that a freewheel allows for those that it
// stops.
spec fn union_of(fault: Fault, sound: Train, faulty: Train) -> Train {
  match fault {
    :stuck(_) | :seized(_) => sound
    :slipping(_) | :stripped(_) | :broken(_) | :stripped_wheel(_) => faulty
    :snapped_input | :snapped_output | :sheared(_) => faulty
    :backward(freewheel) => without_freewheel(sound, freewheel)
  }
}

// The engine and the load can do in `whole` just what they can do in one half or the other.
spec fn is_union(whole: Train, one: Train, other: Train) -> Bool {
  covers(whole, one) and covers(whole, other) and every speeds: Vector {
    if is_motion(whole, speeds) {
      (is_motion(one, speeds) and have_same_ends(whole, speeds, one, speeds))
        or (is_motion(other, speeds) and have_same_ends(whole, speeds, other, speeds))
    }
  }
}

proof fn makes_union(fault: Fault, sound: Train, faulty: Train) {
  require sound.counts_every_member(), faulty == fault.damage(sound)
  require faulty.member_count <= max_vector_size
  claim is_union(union_of(fault, sound, faulty), sound, faulty)

  if fault.breaks_shaft() { pieces_can_turn_together(fault, sound, faulty) }
}

// The train can't turn at any other ratio than its own.
spec fn is_fixed(train: Train) -> Bool {
  every ratio: Fraction {
    if has_ratio(train, ratio) { is_fixed_at(train, ratio) }
  }
}

// A proof can't build a Fraction, so it knows this only of a train that the code has judged.
spec fn has_ratio_if_driving(train: Train) -> Bool {
  not drives(train) or any ratio: Fraction { has_ratio(train, ratio) }
}

// If neither half can idle then nor can the whole, so it has a ratio, which both halves agree with.
proof fn halves_agree(whole: Train, one: Train, other: Train, first: Fraction, second: Fraction) {
  require is_union(whole, one, other), has_ratio_if_driving(whole)
  require has_ratio(one, first), has_ratio(other, second)

  spec agree = (first.numerator.value() > 0) == (second.numerator.value() > 0)
    and (first == second or not (is_fixed(whole) and is_fixed(one) and is_fixed(other)))
  claim agree

  prove not can_idle(whole)
  prove every ratio: Fraction {
    if has_ratio(whole, ratio) { agree }
  } by {
    ratios_agree(whole, one, ratio, first)

    // The other half agrees with that ratio for the same reason.
    ratios_agree(whole, other, ratio, second)
  }
}

// No single fault makes a forward gear go backward, or a reverse gear forward. Nor can one ratio
// turn into another if all three trains are fixed, as they are without freewheels.
proof fn keeps_direction(
  fault: Fault,
  sound: Train,
  faulty: Train,
  before: Fraction,
  after: Fraction,
) {
  require sound.counts_every_member(), faulty == fault.damage(sound)
  require faulty.member_count <= max_vector_size
  require has_ratio(sound, before), has_ratio(faulty, after)

  spec whole = union_of(fault, sound, faulty)

  require has_ratio_if_driving(whole)

  claim (before.numerator.value() > 0) == (after.numerator.value() > 0)
  claim if is_fixed(sound) and is_fixed(faulty) and is_fixed(whole) { before == after }

  makes_union(fault, sound, faulty)
  halves_agree(whole, sound, faulty, before, after)
}

// Whatever could turn before a shaft broke still can.
proof fn holds_nothing(fault: Fault, sound: Train, faulty: Train) {
  require sound.counts_every_member(), faulty == fault.damage(sound)
  require faulty.member_count <= max_vector_size, fault.breaks_shaft()
  claim if can_turn(sound, sound.input) { can_turn(faulty, faulty.input) }
  claim if can_turn(sound, sound.output) { can_turn(faulty, faulty.output) }

  pieces_can_turn_together(fault, sound, faulty)
}

proof fn passes_no_drive(fault: Fault, sound: Train, faulty: Train) {
  require sound.counts_every_member(), faulty == fault.damage(sound)
  require faulty.member_count <= max_vector_size, fault is :snapped_input | :snapped_output
  claim not drives(faulty)

  // The engine can turn with the load stopped, by itself or along with the box.
  if fault is :snapped_input {
    idling = with_piece([], sound.member_count, Integer.from_int(1))
    prove is_motion(faulty, idling) and entry(idling, faulty.output) == 0
  } else {
    prove every speeds: Vector {
      if is_motion(faulty, speeds) and entry(speeds, faulty.input) > 0 { can_idle(faulty) }
    } by {
      idling = with_piece(speeds, sound.member_count, Integer.from_int(0))
      prove is_motion(faulty, idling) and entry(idling, faulty.input) > 0
    }
  }
}
