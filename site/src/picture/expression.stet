// What the cat's eyes and tail are saying. These follow the game a little late, as flesh does.
import ../game { Game }
import ../wagon { full_interest }
import ./blend { Place, catching_up, mix, share_of }

pub data Expression {
  look: Place = Place { x: 600.0, y: 500.0 },
  excitement: F64 = 0.0,
  sleepiness: F64 = 0.0,
  tail_swing: F64 = 0.0,
}

pub fn Expression.follow(edit self, game: Game, seconds: F64) {
  if focus(game) is some(place) { @look = @look.toward(place, catching_up(14.0 * seconds)) }
  @excitement = mix(@excitement, keenness(game), catching_up(8.0 * seconds))
  is_done = game.is_over() and game.cat.mood == :watching
  @sleepiness = mix(@sleepiness, if is_done { 1.0 } else { 0.0 }, catching_up(3.0 * seconds))
  @tail_swing += seconds * (1.4 + 13.0 * @excitement * @excitement)
}

fn focus(game: Game) -> Place? {
  match game.cat.mood {
    :watching => game.gaze.map(target => Place.of(game.wagons[target].place()))
    :crouching(spot, _) | :leaping(spot, _) | :pawing(spot, _) | :returning(spot) => Place.of(spot)
  }
}

// How near the cat is to pouncing, from 0 to 1.
fn keenness(game: Game) -> F64 {
  if game.cat.is_pouncing() { return 1.0 }
  if game.is_over() { return 0.0 }
  rolling = game.wagons.filter(wagon => wagon.fate == :rolling)
  share_of(rolling.map(wagon => wagon.interest).max() else 0, full_interest)
}
