test "hazards spread out along the road until it's full" {
  var hazards = Hazards()
  for _ in 0..7 { hazards.add(:dog) }
  expect hazards.all.map(it => Int(it.spot)) == [4, 0, 8, 2, 6]
}

test "a hazard that's moved onto another changes places with it" {
  var hazards = Hazards()
  hazards.add(:dog)
  hazards.add(:cart)
  hazards.move(1, 4)
  expect hazards.all == [Hazard { kind: :dog, spot: 0 }, Hazard { kind: :cart, spot: 4 }]
  hazards.remove(0)
  expect hazards.all == [Hazard { kind: :cart, spot: 4 }]
}

expect [-50.0, 23.0, 25.0, 52.0, 300.0].map(it => Int(nearest_spot(it))) == [0, 0, 1, 4, 8]
