test "a walker is drawn where he stands, facing the way that he goes" {
  var season = Winter(300, 1)
  var figures = List.filled_by(300, id => Figure(season, id))
  for _ in 0..200 {
    season.play_turn()
    for id, edit figure in figures { figure.follow(season, id) }
  }

  expect every id in 0..300 {
    figures[id].pose_at(0).at == meters.of(season.colony.floe.spots[id])
  }

  walkers = figures.filter(figure => figure.stride.length() > 0.07)
  expect walkers.size > 10
  expect walkers.count(figure => figure.pose.facing.dot(figure.stride) > 0) * 10 > walkers.size * 8
}
