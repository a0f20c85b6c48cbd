import ../rules/colony

test "the rings have all of the ledger's rooms, and each room's middle is open floor" {
  expect Ring.all.sum(ring => ring.rooms) == colony.room_count
  for room in 0..colony.room_count {
    expect room_at(room_center(room)) == room
    expect polar(room_center(room)).clearance() > 3
  }
}

test "there's earth between two rings, except at a tunnel" {
  for ring in Ring.all[1..] {
    tunnel = ring.tunnels().first
    expect Polar { radius: ring.start, angle: tunnel }.clearance() > 1
    expect Polar { radius: ring.start, angle: tunnel + 3 / ring.start }.clearance() < 0
  }
}

test "any place has floor close by" (x: i8, y: i8) {
  at = vec2(F32(x), F32(y)) * 0.4
  expect polar(on_floor(at)).clearance() >= 0.6
  expect (on_floor(at) - at).length() < 6
}
