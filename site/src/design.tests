import ./helpers/sample_stars { star }

test "a code says each segment's side, thickness and barb" {
  design = star("t1su5i-t2s-t2s-t3o-t2s-t2s")
  expect design.ray(:east) == [
    Segment { swells: :top, thickness: 1, barb: :smooth },
    Segment { swells: :underside, thickness: 5, barb: :pull },
  ]
  expect design.ray(:west) == [Segment { swells: :top, thickness: 3, barb: :push }]
}

test "every design is read back from its code" (a: Ray, b: Ray, c: Ray, d: Ray, e: Ray, f: Ray) {
  design = Design { rays: [a, b, c, d, e, f] }
  expect Design.from_code(design.code()) == design
}

test "a damaged ray is refused" {
  ray = each("", "t2", "t0s", "t6s", "x2s", "t2x", "té", "t2st2st2st2st2st2s", "t2s-t2s")
  expect Design.from_code("{ray}-t2s-t2s-t2s-t2s-t2s") is none
}

expect Design.from_code("") is none
expect Design.from_code("t2s-t2s-t2s-t2s-t2s") is none

test "the barb stays at the tip as a ray grows to five segments and shrinks to one" {
  var design = star("t1su3i-t2s-t2s-t2s-t2s-t2s")
  for _ in 0..9 { design.lengthen(:east) }
  expect design.code() == "t1su3su3su3su3i-t2s-t2s-t2s-t2s-t2s"
  for _ in 0..9 { design.shorten(:east) }
  expect design.code() == "t1i-t2s-t2s-t2s-t2s-t2s"
}

test "shortening a ray keeps a barb that's already on the new tip" {
  var design = star("t1ot3i-t2s-t2s-t2s-t2s-t2s")
  design.shorten(:east)
  expect design.code() == "t1o-t2s-t2s-t2s-t2s-t2s"
}

expect star("t1s-t2s-t3s-t4s-t5s-u1s").turned().code() == "u1s-t1s-t2s-t3s-t4s-t5s"

test "copying a ray to the others leaves them their barbs" {
  var design = star("t1su3i-t2o-t2it2st2o-t2s-t2s-t2s")
  design.copy_to_all(:east)
  expect design.code() == "t1su3i-t1su3o-t1iu3o-t1su3s-t1su3s-t1su3s"
}

test "copying any ray gives every ray its sides and thicknesses" (rays: [Ray; 6], from: Bearing) {
  var design = Design { rays }
  design.copy_to_all(from)
  model = rays[Int(from)]
  expect design.ray(from) == model
  for ray, segments in design.rays {
    expect segments.map(it => (it.swells, it.thickness))
      == model.map(it => (it.swells, it.thickness))

    // Only the barbs at the old tip and the new one may move.
    for at in 0..min(segments.size, rays[ray].size) - 1 {
      expect segments[at].barb == rays[ray][at].barb
    }
  }
}
