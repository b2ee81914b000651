test "clustering loses no normal" (normals: [Direction]) {
  expect cluster(normals).sorted() == List.filled_by(normals.size, at => at)
}
