// The seven evenings of harvest week.
import ./game { Game }
import ./loads { Load, ticks_per_second }
import ./valley { Barn, Lane, Road, Setting, Valley }

// The last two columns are the bales that earn one star and two. The third is for every bale.
pub table Day | title: Str  | heading: Str        | one_star: Int | two_stars: Int {
  monday      | "Monday"    | "The first load"    | 9             | 12
  tuesday     | "Tuesday"   | "Heavy going"       | 9             | 15
  wednesday   | "Wednesday" | "Barn to barn"      | 12            | 18
  thursday    | "Thursday"  | "The narrows"       | 12            | 18
  friday      | "Friday"    | "One cart to spare" | 15            | 18
  saturday    | "Saturday"  | "A restless cat"    | 15            | 21
  sunday      | "Sunday"    | "Harvest home"      | 21            | 30
}

pub table advice(day: Day) -> Str {
  :monday    => "Get the hay past the giant’s cat before dark. Your horn halts every wagon. Try about half a second of horn, then a second of quiet: hay needs the quiet to get going, and the empty carts dart off and catch the cat’s eye. When it pounces on one, let everything run."
  :tuesday   => "A wain rolls on long after the horn, and once the cat crouches it’s too late. Blow while the ring over it is still filling."
  :wednesday => "A steady beat will no longer do. Watch the rings over the hay: once one is two fifths full, the line under the valley warns you. Blow at Monday’s pace while it does, and otherwise let everything run. A barn’s shade hides the hay, but the cat loves whatever bursts out."
  :thursday  => "The paws bat everything inside the circle. Don’t tempt the cat with a cart that’s passing close to the hay."
  :friday    => "A batted cart is gone for the evening. Unless it’s almost at the fields, blow as the cat crouches and the cart will stop short, to tempt it another time."
  :saturday  => "After each pounce the cat lies down somewhere new, and the shade swings round with it."
  :sunday    => "All that’s left in the fields, and a cat that won’t lie still. Bring it home."
}

pub fn Day.begin(self) -> Game { Game.begin_in(@valley()) }

pub fn Day.next(self) -> Day? { Day.all.get(Int(self) + 1) }

// The bales that it takes to earn each of the three stars.
pub fn Day.goals(self) -> List<Int> { [@one_star, @two_stars, @bales()] }

pub fn Day.stars_for(self, delivered: Int) -> Int { @goals().count(needed => delivered >= needed) }

pub fn Day.bales(self) -> Int {
  @valley().lanes.sum(lane => lane.load.bales * lane.starts.size)
}

// From Wednesday on, the daylight is too short for a steady beat, and even a small move of a wagon
// or a barn changes who can win. difficulty.tests checks that.
pub fn Day.valley(self) -> Valley {
  match self {
    :monday => lay_out(seconds: 75, perches: [600], barns: [barn(880, 500)], lanes: [
      lane(:empty, [400, 375, 395, 365, 385], [1000, 740, 480, 220, 1240]),
      lane(:half, [590, 620, 590, 600, 575], [150, -50, -250, -450, -650]),
    ])
    :tuesday => lay_out(
      seconds: 55,
      perches: [560],
      barns: [barn(300, 452), barn(740, 590)],
      lanes: [
        lane(:empty, [355, 345, 365, 340, 350], [1000, 670, 340, 10]),
        lane(:half, [490, 505, 480, 470, 490], [60, -400]),
        lane(:full, [630, 650, 640, 655, 630], [130, -200]),
      ],
    )
    :wednesday => lay_out(
      seconds: 35,
      perches: [620],
      barns: [barn(320, 385), barn(620, 372), barn(850, 392)],
      lanes: [
        lane(:half, [440, 440, 425, 445, 435], [150, -250, -550]),
        lane(:empty, [545, 550, 540, 555, 545], [1030, 780, 230, 10]),
        lane(:full, [655, 660, 650, 665, 650], [-90, -470]),
      ],
    )
    :thursday => lay_out(
      seconds: 39,
      perches: [600],
      barns: [barn(520, 395), barn(160, 600)],
      lanes: [
        lane(:half, [350, 455, 455, 445, 350], [70, -470, -740]),
        lane(:empty, [490, 500, 500, 545, 490], [940, 700, 520, 30]),
        lane(:full, [650, 655, 600, 590, 640], [-40, -560]),
      ],
    )
    :friday => lay_out(
      seconds: 42,
      perches: [660],
      barns: [barn(280, 455), barn(930, 590)],
      lanes: [
        lane(:half, [350, 340, 360, 345, 355], [100, -250, -750]),
        lane(:empty, [495, 510, 500, 480, 495], [940]),
        lane(:full, [640, 630, 655, 650, 635], [-10, -290]),
      ],
    )
    :saturday => lay_out(
      seconds: 43,
      perches: [420, 760, 560],
      barns: [barn(290, 452), barn(590, 445), barn(810, 458)],
      lanes: [
        lane(:empty, [345, 340, 335, 350, 340], [1000, 720, 70]),
        lane(:half, [500, 505, 495, 510, 495], [100, -310, -600]),
        lane(:full, [630, 615, 645, 625, 645], [90, -260, -710]),
      ],
    )
    :sunday => lay_out(
      seconds: 43,
      perches: [600, 400, 780],
      barns: [barn(390, 402), barn(790, 400), barn(590, 622)],
      lanes: [
        lane(:empty, [330, 315, 335, 312, 330], [1000, 410]),
        lane(:full, [440, 450, 440, 448, 435], [70, -360, -540, -890]),
        lane(:empty, [550, 555, 490, 555, 550], [790, 150]),
        lane(:half, [660, 650, 672, 655, 660], [150, -140, -440, -820]),
      ],
    )
  }
}

fn lay_out(
  seconds: Int,
  take perches: List<Int>,
  take barns: List<Barn>,
  take lanes: List<Lane>,
) -> Valley {
  Valley { lanes, setting: Setting { barns, perches, daylight_ticks: seconds * ticks_per_second } }
}

fn lane(load: Load, bends: [Int; 5], take starts: List<Int>) -> Lane {
  Lane { load, road: Road { bends }, starts }
}

pub fn barn(middle: Int, y: Int) -> Barn { Barn { left: middle - 58, right: middle + 58, y } }
