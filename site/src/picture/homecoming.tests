import ../rules/levels
import ../rules/solver
import ../rules/wild/grades { Wild }
import ../rules/wild/maker

// Plays every game that can follow, but for depths that are proved to play alike.
fn wins_from(game: Game) -> List<Game> {
  match game.outcome() {
    :won => [game]
    :lost(_) => []
    :playing => solver.choices(game).flat_map(injection => wins_from(game.play(injection).game))
  }
}

// No proof says that a day ends or never panics, so this is also the check of that.
test "every game comes to an end, and after every win the marmot runs home by her tunnels" {
  set_time_limit(5m)
  wins = wins_from(levels.all[each(0..levels.all.size)].start)
  expect not wins.is_empty()
  for game in wins {
    way = tour(game)
    underground = way[..way.size - 2]
    expect way[0] == game.den() and game.rooms().all(room => underground.has(room))
    expect underground.all(spot => game.mountain.feature(spot.column, spot.row).is_tunnel)
    for step in 1..way.size { expect passages.shares_edge(way[step - 1], way[step]) }

    // She ends on the ground in her meadow, with any pup just behind her.
    (family, seat) = (Homecoming(game, 1m), way[way.size - 1])
    expect family.is_outside and family.marmot.at == layout.center_of(seat)
    expect seat.row == game.mountain.heights()[seat.column] and game.ground[seat.column] == :meadow
    has_pup = game.mountain.spots(feature => feature == :pup).size > 0
    expect family.pup?.at == if has_pup { some(layout.center_of(way[way.size - 2])) } else { none }
  }
}

// A win on Sheer 701 lifts the door above the meadow beside it.
test "after every win on a wild mountain, she ends on the ground in her meadow" {
  set_time_limit(5m)
  wild = Wild { grade: each(:gentle, :steep, :sheer), number: each(1, 2, 701, 999) }
  wins = wins_from(maker.level(wild).start)
  expect not wins.is_empty()
  for game in wins {
    seat = layout.spot_at(Homecoming(game, 1m).marmot.at)
    expect seat.row == game.mountain.heights()[seat.column] and game.ground[seat.column] == :meadow
  }
}
