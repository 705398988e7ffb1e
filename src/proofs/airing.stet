// Why a course that's made a stretch at a time is one projection.
part of airing

proof fn stretches_join(room: Prospect, earlier: [Point], later: [Point]) {
  require room.is_followed_by(earlier, room.heat, 0)
  require room.is_followed_by(later, room.heat_after(earlier, room.heat, 0), earlier.size)

  claim room.is_followed_by(earlier + later, room.heat, 0)
  claim identical(
    room.heat_after(earlier + later, room.heat, 0),
    room.heat_after(later, room.heat_after(earlier, room.heat, 0), earlier.size),
  )

  if not later.is_empty() { stretches_join(room, earlier, later[..later.size - 1]) }
}
