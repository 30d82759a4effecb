test "a stripe's outline goes above and below each note, and comes to a point at each end" {
  path = outline([
    Note { id: 0, at: 1000, bar: 0, player: :partner, stripe: 0 },
    Note { id: 1, at: 1500, bar: 2, player: :you, stripe: 0 },
  ])
  points = path.replace("M", "").replace("Z", "").split(' ').list()
  expect points.has(each("184,349", "240,322", "240,376", "360,256", "360,310", "416,283"))
}
