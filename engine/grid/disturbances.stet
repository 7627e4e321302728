// How a change makes the rest of the engine look again. There are three strengths:
// - To wake cells makes the next step look for water there that can fall or spread.
// - To stir them also makes the next pressure pass search their pools, and wakes the machines and
//   sluices that are waiting for them.
// - To disturb them stirs them, and also wakes the water that's resting on them.
part of grid

fn Grid.disturb(edit self, index: Int, lanes: u64) {
  claim @awake.includes(old @awake), @awake.watches_all(index, lanes)
  claim @watch().keeps_up((old self).watch()) by {
    watch.waking_keeps_up((old self).watch(), @awake)
  }

  @stir(index, lanes)
  @wake_above(index, lanes)
}

inline fn Grid.stir(edit self, index: Int, lanes: u64) {
  claim @awake.includes(old @awake), @awake.watches_all(index, lanes)

  edit row = @rows[index]
  listed = @stirred_bits[index >> 6]
  if has_lane(listed, index & 63) {
    row.stirred |= lanes
  } else {
    row.stirred = lanes
    @stirred_bits[index >> 6] = listed | lane_bit(index & 63)
    @stirred.push(index)
    if listed == 0 { @stirred_tiles.push(index >> 6) }
  }

  @sleepers.wake(Span { row: index, lanes })
  @awake.wake(index, lanes)
}

inline fn Grid.wake_above(edit self, index: Int, lanes: u64) {
  claim @awake.includes(old @awake), @watch().sees_above(index, lanes)

  above = index + @layout.y_stride
  @wake_wet(above, lanes & ~@fittings.shut(above).down)
}

// Disturbs the water on both sides of those of a row's faces that point east, up or south.
inline fn Grid.disturb_east_up_south(edit self, index: Int, faces: Faces) {
  claim @awake.includes(old @awake)
  claim @watch().sees_faces(index, :east, faces.east)
  claim @watch().sees_faces(index, :south, faces.south)

  @disturb_reshaped(index, faces.east | (faces.east <<% 1) | faces.up | faces.south)
  @disturb_reshaped(index + @layout.x_stride, faces.east >> 63)
  @disturb_reshaped(index + @layout.y_stride, faces.up)
  @disturb_reshaped(index + 1, faces.south)
}

// The same, for those that point west, down or north. Each is a neighbor's face that points back.
inline fn Grid.disturb_west_down_north(edit self, index: Int, faces: Faces) {
  claim @awake.includes(old @awake)

  @disturb_east_up_south(index - 1, Faces { south: faces.north })
  @disturb_east_up_south(index - @layout.x_stride, Faces { east: faces.west <<% 63 })
  @disturb_east_up_south(index - @layout.y_stride, Faces { up: faces.down })
}

// Notes that some cells' faces have changed, and disturbs those that are wet.
inline fn Grid.disturb_reshaped(edit self, index: Int, lanes: u64) {
  claim @awake.includes(old @awake), @watch().sees_wet(index, lanes)

  if lanes == 0 { return }
  @shapes.note_change(index)
  wet = lanes & @water_in(index).wet()
  if wet != 0 { @disturb(index, wet) }
}

// Wakes the water at those of a row's faces that point east, up or south, but doesn't stir it.
fn Grid.wake_east_up_south(edit self, index: Int, faces: Faces) {
  claim @awake.includes(old @awake)
  claim @watch().sees_faces(index, :east, faces.east)
  claim @watch().sees_faces(index, :south, faces.south)

  @wake_wet(index, faces.east | (faces.east <<% 1) | faces.up | faces.south)
  @wake_wet(index + @layout.x_stride, faces.east >> 63)
  @wake_wet(index + 1, faces.south)
}

// The same, for those that point west, down or north. That water gets disturbed from the far side
// too, but with this a change to one row is safe by itself.
fn Grid.wake_west_down_north(edit self, index: Int, faces: Faces) {
  claim @awake.includes(old @awake), @watch().sees_behind(index, faces)

  @wake_wet(index, faces.west | (faces.west >> 1) | faces.down | faces.north)
  @wake_wet(index - @layout.x_stride, faces.west <<% 63)
  @wake_wet(index - 1, faces.north)
}

inline fn Grid.wake_wet(edit self, index: Int, lanes: u64) {
  claim @awake.includes(old @awake), @watch().sees_wet(index, lanes)

  wet = lanes & @water_in(index).wet()
  if wet != 0 { @awake.wake(index, wet) }
}
