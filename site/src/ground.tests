import ./helpers/sample_glades { patch }

test "a patch is round, and has leaves up to its edge at any height" {
  ground = Ground { patches: [patch(:leaves, -90.0, 0.0, 1.0), patch(:leaves, 10.0, 20.0, 5.0)] }
  (east, north, z) = (each(-1.0, 1.0), each(-1.0, 1.0), each(0.0, 50.0))
  expect is_in_leaves(ground, Point { x: 10.0 + 2.9 * east, y: 20.0 + 4.0 * north, z })
  expect not is_in_leaves(ground, Point { x: 10.0 + 3.1 * east, y: 20.0 + 4.0 * north, z })
}

test "where patches overlap the newest decides, and outside them the ground does" {
  (wide, narrow) = (patch(:moss, 0.0, 0.0, 80.0), patch(:leaves, 0.0, 0.0, 30.0))
  spots = [Point {}, Point { x: 30.0 }, Point { x: 80.0 }]
  cover = each(Cover.moss, Cover.leaves)
  expect spots.map(spot => is_in_leaves(Ground { cover, patches: [wide, narrow] }, spot))
    == [true, false, cover == :leaves]
  expect spots.map(spot => is_in_leaves(Ground { cover, patches: [narrow, wide] }, spot))
    == [false, false, cover == :leaves]
}

test "the edge follows a patch only where it changes the cover" {
  (wide, narrow) = (patch(:moss, 0.0, 0.0, 80.0), patch(:leaves, 0.0, 0.0, 30.0))
  (cover, patches, radii) = each<(Cover, List<Patch>, List<F64>)>(
    (:leaves, [wide, narrow], [80.0, 30.0]),
    (:leaves, [narrow, wide], [80.0]),
    (:moss, [wide, narrow], [30.0]),
    (:moss, [narrow, wide], []),
  )
  found = Ground { cover, patches }.edge().map(spot => spot.length().round())
  expect found.all(it => radii.has(it)) and radii.all(it => found.has(it))
}
