test "the map is true to the house and to the vacuum's path" (seed: Int) {
  house = House { seed }
  var vacuum = Vacuum.at_dock(house), visits = Map.of_pairs([(dock, 1)])
  for _ in 0..1000 {
    from = vacuum.position
    vacuum.step(house)
    to = vacuum.position
    expect Int(to.x - from.x).abs() + Int(to.y - from.y).abs() == 1
    expect house.surface_at(to) is :floor | :carpet
    visits.increment(to)
  }

  expect visits.size > 300
  expect visits.all((point, _) => vacuum.map.get(point) is not none)
  vacuum.map.each((point, cell) => {
    expect cell.surface == house.surface_at(point)
    expect cell.visits == (visits.get(point) else 0)
  })
}
