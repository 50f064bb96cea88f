// Why a broken shaft can still move as it did when it was whole.
part of fault

// Both trains can move like this, and neither the engine nor the load can tell them apart.
spec fn is_common(speeds: Vector, sound: Train, faulty: Train) -> Bool {
  allows(sound, speeds)
    and allows(faulty, speeds)
    and entry(speeds, faulty.input) == entry(speeds, sound.input)
    and entry(speeds, faulty.output) == entry(speeds, sound.output)
}

spec fn speed_of(speeds: Vector, member: Int) -> Integer {
  claim result.value() == entry(speeds, member)

  if 0 <= member < speeds.size { speeds[member] } else { Integer.from_int(0) }
}

// Returns the same speeds for the members below `piece`, and `speed` for that one.
spec fn with_piece(speeds: Vector, piece: Member, speed: Integer) -> Vector {
  opaque

  require piece < max_vector_size
  claim every member in 0..piece { entry(result, member) == entry(speeds, member) }
  claim entry(result, piece) == speed.value()

  List.filled_by(piece + 1, member => if member == piece {
    speed
  } else {
    speed_of(speeds, member)
  })
}

proof fn pieces_can_turn_together(fault: Fault, sound: Train, faulty: Train) {
  require sound.counts_every_member(), faulty == fault.damage(sound)
  require faulty.member_count <= max_vector_size
  require fault.breaks_shaft()
  claim every speeds: Vector {
    if allows(sound, speeds) {
      any common: Vector {
        is_common(common, sound, faulty)
          and entry(common, sound.input) == entry(speeds, sound.input)
          and entry(common, sound.output) == entry(speeds, sound.output)
      }
    }
  } by {
    shaft = match fault {
      :sheared(drum) => drum
      :snapped_input => sound.input
      else => sound.output
    }

    together = with_piece(speeds, sound.member_count, speed_of(speeds, shaft))
    prove allows_with(sound, fault, together)
  }
}
