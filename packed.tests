import ./joystick

fn tiny_set() -> MoveSet {
  body = Rect { back: -2, front: 0, bottom: 0, top: 300 }
  fist = Rect { back: 0, front: 5, bottom: 6, top: 7 }
  strike = Strike {
    windup: [Pose { frames: 3, travel: -1, hurt: [] }],
    contact: [ContactPose { pose: Pose { frames: 2, hurt: [] }, hit: [fist] }],
    effect: Effect { height: :low, damage: 258, freeze: 8, hit_stun: 12, block_stun: 9, push: 2 },
  }

  jab = Move {
    name: "J",
    gesture: [Step { directions: moves.any_of([:down, :up_forward]), buttons: joystick.b }],
    priority: 7,
    groups: 1,
    cancels_into: 6,
    strikes: [strike],
    recovery: [Pose { frames: 4, hurt: [] }],
  }

  MoveSet {
    name: "Al",
    walk_forward: 3,
    walk_back: 2,
    buffer: 4,
    standing: [body],
    crouching: [],
    moves: [jab],
  }
}

fn tiny_bytes() -> List<u8> {
  var bytes = List<u8>()
  bytes.extend(['S', 'P', 'A', 'R', 1, 2, 'A', 'l', 3, 2, 4])  // The header begins at byte 0,
  bytes.extend([1, 0xfe, 0xff, 0, 0, 0, 0, 0x2c, 1, 0])        // the bodies at 11,
  bytes.extend([1, 1, 'J', 7, 1, 6])                           // the moves at 21,
  bytes.extend([1, 0x02, 0x01, 0x20, 1, 8])                    // the gesture at 27,
  bytes.extend([1, 1, 2, 1, 8, 12, 9, 2])                      // the strikes at 33,
  bytes.extend([1, 3, 0xff, 0])                                // the windup at 41,
  bytes.extend([1, 2, 0, 0, 1, 0, 0, 5, 0, 6, 0, 7, 0])        // the contact at 45,
  bytes.extend([1, 4, 0, 0])                                   // and the recovery at 58.
  bytes
}

test "the format, worked by hand" {
  expect pack(tiny_set()) == tiny_bytes()
  expect unpack(tiny_bytes()) == tiny_set()
}

test "unpacking undoes packing" (set: MoveSet) { expect unpack(pack(set)) == set }

test "a table that's cut short anywhere is refused" {
  bytes = tiny_bytes()
  for size in 0..4 {
    expect unpack(bytes[..size]) fails Damaged { problem: :not_a_table, .. }
  }

  for size in 4..bytes.size {
    expect unpack(bytes[..size]) fails Damaged { problem: :truncated, .. }
  }
}

fn damage(at: Int, byte: u8) -> Damaged? {
  var bytes = tiny_bytes()
  bytes[at] = byte
  _ = unpack(bytes) catch e { return e }
  none
}

test "a failure says what's wrong, and where" {
  expect damage(0, 'X') == Damaged { offset: 0, problem: :not_a_table }
  expect damage(4, 2) == Damaged { offset: 4, problem: :unknown_version }
  expect damage(6, 0xff) == Damaged { offset: 5, problem: :bad_name }
  expect damage(13, 0) == Damaged { offset: 12, problem: :empty_box }
  expect damage(56, 6) == Damaged { offset: 50, problem: :empty_box }
  expect damage(29, 2) == Damaged { offset: 28, problem: :bad_step }
  expect damage(30, 0x21) == Damaged { offset: 28, problem: :bad_step }
  expect damage(34, 4) == Damaged { offset: 34, problem: :bad_height }
  for at in [27, 45, 58] {
    expect damage(at, 0) == Damaged { offset: at, problem: :empty_list }
  }

  for at in [31, 32, 42] {
    expect damage(at, 0) == Damaged { offset: at, problem: :zero_frames }
  }

  expect unpack(tiny_bytes() + [0]) fails Damaged { offset: 62, problem: :trailing_bytes }
  expect "{Damaged { offset: 9, problem: :truncated }}" == "the table is cut short, at byte 9"
}

test "whatever is accepted packs to the same bytes" {
  var bytes = tiny_bytes()
  bytes[each(0..62)] = each(0, 1, 2, 0x80, 0xff)
  set = unpack(bytes) catch _ { return }
  expect pack(set) == bytes
}
