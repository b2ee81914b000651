import ../tests/model/model
import ../tests/model/surface { Face }
import ../tests/samples { Spread, scatter }

test "clustering loses no normal" (normals: [Direction]) {
  expect cluster(normals).sorted() == List.filled_by(normals.size, at => u32(at))
}

// On a small grid, most slopes tie on one axis or on all three.
test "the order is that of the plain version" (seed: Int, spread: Spread, more: [Direction]) {
  grid = scatter(seed, seed.floor_mod(200), spread).filter_map(p => Direction.of(p.x, p.y, p.z))
  normals = grid + more
  var faces =
    List.filled_by(normals.size, at => Face { normal: normals[at], offset: at, corners: [] })
  model.cluster(edit faces)
  expect cluster(normals) == faces.map(face => u32(face.offset))
}
