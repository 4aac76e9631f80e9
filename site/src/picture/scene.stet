// The whole picture, from back to front.
import browser
import ../harvest { Harvest }
import ../valley { Barn }
import ../wagon { Wagon }
import ./barns
import ./blend { color_along, share_of }
import ./paint { Pen }
import ./sky
import ./wagons

pub fn draw(pen: Pen, game: Harvest, land: HTMLCanvasElement) {
  dusk = share_of(game.ticks, game.setting.daylight_ticks)
  sky.draw(pen, dusk, 0.0)
  pen.draw_image(land, 0, 0, valley.width, valley.height)
  barns.draw_shade(pen, game.setting.barns, F64(game.eye_x()), 1.0)
  draw_standing_things(pen, game)
  draw_twilight(pen, dusk)
}

type Thing = barn(Barn) | wagon(Wagon)

// What's nearer the bottom of the picture stands in front.
fn draw_standing_things(pen: Pen, game: Harvest) {
  things = game.setting.barns.map(barn => (barn.y, Thing.barn(barn)))
    + on_the_road(game).map(wagon => (wagon.place().y, Thing.wagon(wagon)))
  for (_, thing) in things.sorted_by(it => it.0) {
    match thing {
      :barn(barn) => barns.draw(pen, barn)
      :wagon(wagon) => wagons.draw(pen, wagon)
    }
  }
}

fn on_the_road(game: Harvest) -> List<Wagon> {
  game.wagons.filter(wagon => wagon.fate == :rolling and wagon.place().x > -60)
}

fn draw_twilight(pen: Pen, dusk: F64) {
  pen.save()
  pen.global_composite_operation = :multiply
  pen.fill_style = color_along([0xFFFFFF, 0xFFF6E6, 0xFFE6CC, 0xEFC8C0, 0x9A94CC], dusk)
  pen.fill_rect(0, 0, valley.width, valley.height)
  pen.restore()
}
