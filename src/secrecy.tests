// The screen gives nothing away early. test/secrecy.sh checks what its code can reach.
import ./game { Game }
import ./helpers { peek }
import ./keyboard { enter, escape, home, tab, up }
import ./levels { Level }
import ./player { Player }
import ./screen { written }

// Returns some pairs of seeds that open with the same two rows, but have different secrets.
fn twin_seeds(level: Level) -> List<(u64, u64)> {
  var first_seeds = Map<List<Text>, u64>(), twins = List<(u64, u64)>(), seed: u64 = 0
  while twins.size < 8 {
    seed += 1
    game = Game.new(level, seed)
    first = first_seeds.get_or_insert(game.round.bench.map(evidence => written(evidence.row)), seed)
    if peek(Game.new(level, first)) != peek(game) { twins.push((first, seed)) }
  }

  twins
}

// These keys visit both desks, every dialog, and a menu of each sort, and get each sort of notice.
// The last ones try rows and theories that may tell two secrets apart.
const tour = [
  "{enter},1,2,3,4,5,6,r,{up},{enter}",
  "?,{escape},g,n,q,n",
  "{tab},3,1,a,p,3,2,a,p",
  "1,1,1,2,r,2,2,1,1,c,{home},4,1,r,1,b,3,5,1,1,1,{tab}",
  "1,{enter},5,9,{enter},7,3,5,{enter}",
  "{tab},{home},2,1,1,b,1,p,2,5,1,t,1,p",
].join(",")

test "nothing on the screen depends on the secret, except through the bench" {
  set_time_limit(120s)
  level = each(Level.all)
  for (seed, twin_seed) in twin_seeds(level) {
    var player = Player.with_seed(level, seed), twin = Player.with_seed(level, twin_seed)
    expect player.frame_after("").runs() == twin.frame_after("").runs()
    for key in tour.split(',') {
      (frame, twin_frame) = (player.frame_after(key), twin.frame_after(key))
      (round, twin_round) = (player.app.game.round, twin.app.game.round)
      if round.bench != twin_round.bench or round.status is :won or twin_round.status is :won {
        break
      }

      expect frame.text() == twin_frame.text()
      expect frame.runs() == twin_frame.runs()
    }
  }
}
