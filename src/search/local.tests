import ../draw
import ../samples { giselle, two_pairs }
import ../season { Promise }
import ./exhaustive { search_all }

test "on small seasons, it does as well as the exhaustive search" {
  is_announced = each(false, true)
  for seed in 0..100 {
    season = draw.small_season(u64(seed))
    plan = Plan(if is_announced { draw.mid_season(season, u64(seed)) } else { season })
    var best = Board(plan).solution()
    expect search_all(plan, edit best, 1_000_000)
    expect search_nearby(plan, 10).score == best.score
  }
}

test "finds the one way to keep a promise in a long run" {
  var season = two_pairs(List.filled_by(41, index => giselle(index + 1)))
  season.ballets[0].roles[0].rest_days = 1
  season.promises = [Promise { dancer: "Cora", appearances: 21 }]
  picks = search_nearby(Plan(season), 5).picks
  expect picks == List<Int?>.filled_by(41, night => 1 - night % 2)
}
