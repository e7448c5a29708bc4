import random { Rng }
import ../joystick
import ../moves { Pose, Rect, Step, any_of }
import ../tests/fixtures { move, move_set, pose, strike }
import ./frame { Stage }

const thin_body = Rect { back: -1, front: 0, bottom: 0, top: 100 }

// Its moves sway both ways, and each strike only hits at a few distances. So a wall that stops
// either fighter, even for a moment, often changes what lands. Half of them have a dash too.
fn swayer(edit rng: Rng) -> MoveTable {
  var set = move_set(List.filled_by(4, index => {
    strikes = List.filled_by(rng.between(1, 2), _ => {
      var blow = strike(0, u8(rng.between(1, 2)))
      back = i16(rng.below(12))
      blow.windup = sways(edit rng)
      blow.contact[0].hit = [
        Rect { back, front: back + i16(rng.between(3, 12)), bottom: 0, top: 9 },
      ]
      (blow.effect.damage, blow.effect.push) = (u16(rng.below(99)), u8(rng.below(3)))
      blow.effect.hit_stun = u8(rng.between(4, 10))
      blow
    })

    Move {
      ..move("", joystick.a << index, strikes, 1),
      groups: u8(rng.below(2)),
      cancels_into: u8(rng.below(2)),
      recovery: sways(edit rng),
    }
  }))

  if rng.chance(0.5) {
    gesture: List<Step> = [Step { directions: any_of([:up]) }]
    set.moves.push(Move { name: "", gesture, groups: u8(rng.below(2)), recovery: sways(edit rng) })
  }

  set.standing = [thin_body]
  MoveTable(set)
}

fn sways(edit rng: Rng) -> List<Pose> { List.filled_by(2, _ => pose(1, i8(rng.between(-8, 8)))) }

fn rewards(edit search: Search, stage: Stage, limit: Int) -> List<Combo?> {
  var found = List<Combo?>()
  for index in 0..search.fighter.set.moves.size {
    attack = u8(index)
    start = Start { at: 0, frame: search.play(Frame(stage), attack) }
    found.push(search.best_combo([start], limit))
  }

  found
}

test "what was found further from a wall doesn't mislead the search as that closes in" (seed: u32) {
  var rng = random.new(seed)
  fighter = swayer(edit rng)
  other_room = u16([0, 5, 1000][rng.below(3)])
  (limit, is_fighters_wall) = (rng.between(1, 3), rng.chance(0.5))
  var kept = Search(fighter, fighter)
  for room in reverse 0..25 {
    (left_room, right_room) = if is_fighters_wall {
      (u16(room), other_room)
    } else {
      (other_room, u16(room))
    }

    for distance in 0..16 by 3 {
      var fresh = Search(fighter, fighter)
      stage = Stage { distance: u16(distance), left_room, right_room }
      expect rewards(edit kept, stage, limit) == rewards(edit fresh, stage, limit)
    }
  }
}

test "a wall counts even if the fighter has left it by the time that it hits" {
  opener = Move { ..move("opener", joystick.a, [strike(0, 1)], 30), cancels_into: 1 }

  // It only hits from 20 away, and a wall that stops its step back leaves it closer.
  var feint = Move { ..move("feint", joystick.b, [strike(0, 1)], 30), groups: 1 }
  feint.strikes[0].windup = [pose(1, travel: -10), pose(1, travel: 10)]
  feint.strikes[0].contact[0].hit = [Rect { back: 20, front: 21, bottom: 0, top: 9 }]
  var set = move_set([opener, feint])
  set.standing = [thin_body]

  fighter = MoveTable(set)
  var kept = Search(fighter, fighter)
  for (left_room, damage) in [(1000, 20), (10, 20), (9, 10), (11, 20)] {
    stage = Stage { distance: 20, left_room: u16(left_room) }
    expect rewards(edit kept, stage, 2)[0]?.damage == damage
  }
}
