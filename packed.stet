// The packed form of a move set. Numbers are little-endian, and a list or a name is a byte that
// gives its size and then its items. moves.stet says what each field means.
//
//   table    "SPAR", version u8 (1), name, walk_forward u8, walk_back u8, buffer u8,
//            standing [rect], crouching [rect], moves [move]
//   move     name, priority u8, groups u8, cancels_into u8, gesture [step], strikes [strike],
//            recovery [pose]
//   step     directions u16, buttons u8, hold u8, within u8
//   strike   effect, windup [pose], contact [pose, hit [rect]]
//   effect   height u8 (mid, low, overhead, unblockable), damage u16, freeze u8, hit_stun u8,
//            block_stun u8, push u8
//   pose     frames u8, travel i8, hurt [rect]
//   rect     back i16, front i16, bottom i16, top i16
//
// There's no checksum, so a flipped bit can give a different move set that's still valid.

pub module

import ./moves {
  Buttons, ContactPose, Directions, Effect, Frames, Height, Many, Move, MoveSet, Name, OneOrMore,
  Pose, Rect, Step, Strike,
}

must not panic

const magic = "SPAR"
const version: u8 = 1

// The offset is where the field, the step or the box that's at fault begins.
pub data Damaged { offset: Size, problem: Problem }

pub table Problem | message: Str {
  not_a_table     | "this isn't a move table"
  unknown_version | "the table's version isn't supported"
  truncated       | "the table is cut short"
  trailing_bytes  | "there's more data after the last move"
  bad_name        | "a name isn't UTF-8"
  empty_list      | "a gesture, a contact or a recovery is empty"
  zero_frames     | "a pose, a hold or a time limit has no frames"
  bad_step        | "a step has an unknown direction or button"
  bad_height      | "a strike has an unknown height"
  empty_box       | "a box has no area"
}

Damaged is Shown {
  fn text(self) -> Text { "{@problem.message}, at byte {@offset}" }
}

pub fn pack(set: MoveSet) -> List<u8> {
  var out = copy magic.bytes
  out.push(version)
  put_name(edit out, set.name)
  out.extend([set.walk_forward, set.walk_back, set.buffer])
  put_list(edit out, set.standing, put_rect)
  put_list(edit out, set.crouching, put_rect)
  put_list(edit out, set.moves, put_move)
  out
}

pub fn unpack(bytes: [u8]) -> MoveSet fails Damaged {
  if not bytes.starts_with(magic) { fail Damaged { offset: 0, problem: :not_a_table } }
  var reader = Reader { bytes, at: magic.size }
  if reader.u8() != version {
    fail Damaged { offset: magic.size, problem: :unknown_version }
  }

  set = MoveSet {
    name: read_name(edit reader),
    walk_forward: reader.u8(),
    walk_back: reader.u8(),
    buffer: reader.u8(),
    standing: read_list(edit reader, read_rect),
    crouching: read_list(edit reader, read_rect),
    moves: read_list(edit reader, read_move),
  }

  if reader.at < bytes.size { fail Damaged { offset: reader.at, problem: :trailing_bytes } }
  set
}

fn put_move(edit out: List<u8>, move: Move) {
  put_name(edit out, move.name)
  out.extend([move.priority, move.groups, move.cancels_into])
  put_list(edit out, move.gesture, put_step)
  put_list(edit out, move.strikes, put_strike)
  put_list(edit out, move.recovery, put_pose)
}

fn read_move(edit reader: Reader) -> Move {
  Move {
    name: read_name(edit reader),
    priority: reader.u8(),
    groups: reader.u8(),
    cancels_into: reader.u8(),
    gesture: read_one_or_more(edit reader, read_step),
    strikes: read_list(edit reader, read_strike),
    recovery: read_one_or_more(edit reader, read_pose),
  }
}

fn put_step(edit out: List<u8>, step: Step) {
  out.put_le16(step.directions)
  out.extend([step.buttons, step.hold, step.within])
}

fn read_step(edit reader: Reader) -> Step {
  bad_step = Damaged { offset: reader.at, problem: :bad_step }
  directions = Directions.of(reader.u16()) else fail bad_step
  buttons = Buttons.of(reader.u8()) else fail bad_step
  Step { directions, buttons, hold: read_frames(edit reader), within: read_frames(edit reader) }
}

fn put_strike(edit out: List<u8>, strike: Strike) {
  put_effect(edit out, strike.effect)
  put_list(edit out, strike.windup, put_pose)
  put_list(edit out, strike.contact, put_contact_pose)
}

fn read_strike(edit reader: Reader) -> Strike {
  Strike {
    effect: read_effect(edit reader),
    windup: read_list(edit reader, read_pose),
    contact: read_one_or_more(edit reader, read_contact_pose),
  }
}

fn put_effect(edit out: List<u8>, effect: Effect) {
  out.push(u8(Int(effect.height)))
  out.put_le16(effect.damage)
  out.extend([effect.freeze, effect.hit_stun, effect.block_stun, effect.push])
}

fn read_effect(edit reader: Reader) -> Effect {
  offset = reader.at
  height = Height.all.get(reader.u8()) else fail Damaged { offset, problem: :bad_height }
  Effect {
    height,
    damage: reader.u16(),
    freeze: reader.u8(),
    hit_stun: reader.u8(),
    block_stun: reader.u8(),
    push: reader.u8(),
  }
}

fn put_contact_pose(edit out: List<u8>, contact: ContactPose) {
  put_pose(edit out, contact.pose)
  put_list(edit out, contact.hit, put_rect)
}

fn read_contact_pose(edit reader: Reader) -> ContactPose {
  ContactPose { pose: read_pose(edit reader), hit: read_list(edit reader, read_rect) }
}

fn put_pose(edit out: List<u8>, pose: Pose) {
  out.extend([pose.frames, u8.wrap(pose.travel)])
  put_list(edit out, pose.hurt, put_rect)
}

fn read_pose(edit reader: Reader) -> Pose {
  Pose {
    frames: read_frames(edit reader),
    travel: i8.wrap(reader.u8()),
    hurt: read_list(edit reader, read_rect),
  }
}

fn put_rect(edit out: List<u8>, rect: Rect) {
  for edge in [rect.back, rect.front, rect.bottom, rect.top] { out.put_le16(u16.wrap(edge)) }
}

fn read_rect(edit reader: Reader) -> Rect {
  offset = reader.at
  (back, front, bottom, top) = (reader.i16(), reader.i16(), reader.i16(), reader.i16())
  if back >= front or bottom >= top { fail Damaged { offset, problem: :empty_box } }
  Rect { back, front, bottom, top }
}

fn read_frames(edit reader: Reader) -> Frames {
  offset = reader.at
  Frames.of(reader.u8()) else fail Damaged { offset, problem: :zero_frames }
}

fn put_name(edit out: List<u8>, name: Name) {
  out.push(u8(name.size))
  out.extend(name)
}

fn read_name(edit reader: Reader) -> Name {
  offset = reader.at
  bytes = read_list(edit reader, (edit from) => from.u8())
  bytes.into_text() else fail Damaged { offset, problem: :bad_name }
}

fn put_list<T>(edit out: List<u8>, items: [T], put_item: fn(edit List<u8>, T)) {
  require items.size <= moves.max_count

  out.push(u8(items.size))
  for item in items { put_item(edit out, item) }
}

fn read_list<T: Owned>(
  edit reader: Reader,
  read_item: fn(edit Reader) -> T fails Damaged,
) -> Many<T> {
  var items = List<T>()
  for _ in 0..reader.u8() { items.push(read_item(edit reader)) }
  items
}

fn read_one_or_more<T: Owned>(
  edit reader: Reader,
  read_item: fn(edit Reader) -> T fails Damaged,
) -> OneOrMore<T> {
  offset = reader.at
  items = read_list(edit reader, read_item)
  if items.is_empty() { fail Damaged { offset, problem: :empty_list } }
  items
}

type Reader { bytes: [u8], at: Size } where at <= bytes.size

fn Reader.u8(edit self) -> u8 {
  byte = @bytes.get(@at) else fail Damaged { offset: @at, problem: :truncated }
  @at += 1
  byte
}

fn Reader.u16(edit self) -> u16 {
  number = @bytes.le16(@at) else fail Damaged { offset: @at, problem: :truncated }
  @at += 2
  number
}

fn Reader.i16(edit self) -> i16 { i16.wrap(@u16()) }
