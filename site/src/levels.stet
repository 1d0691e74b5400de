// The twelve levels: a year of packing up and pitching camp.
import ./game { Game }
import ./sketch { wall_from }

pub type Season = spring | summer | autumn | winter
pub type Errand = cart | doorway

// Par is the length of the shortest solution. A test tries every way that's shorter.
pub table Level   | title: Str         | season: Season | errand: Errand | par: Size {
  first_fold      | "First fold"       | :spring        | :cart          | 4
  lambs_door      | "The lambs' door"  | :spring        | :doorway       | 3
  handcart        | "The handcart"     | :spring        | :cart          | 5
  summer_house    | "The summer house" | :summer        | :doorway       | 5
  tight_bundle    | "A tight bundle"   | :summer        | :cart          | 6
  wide_arch       | "The wide arch"    | :summer        | :doorway       | 7
  after_the_wind  | "After the wind"   | :autumn        | :cart          | 9
  guest_door      | "The guest door"   | :autumn        | :doorway       | 7
  low_load        | "A low load"       | :autumn        | :cart          | 8
  out_of_the_snow | "Out of the snow"  | :winter        | :doorway       | 7
  last_cart       | "The last cart"    | :winter        | :cart          | 9
  home            | "Home"             | :winter        | :doorway       | 9
}

pub fn Level.number(self) -> Int { Int(self) + 1 }

pub fn Level.next(self) -> Level? { Level.all.get(Int(self) + 1) }

pub table advice(level: Level) -> Str {
  :first_fold      => "Drag a tag left or right by its number. Strips that share a red brace swing together."
  :lambs_door      => "Drag a brace to another diamond. It ties the two strips that cross there."
  :handcart        => "A brace can't be set down, so it's always in the way of something."
  :summer_house    => "Look for strips whose tags agree. Braced together, they take one swing."
  :tight_bundle    => "Sometimes a strip has to go the wrong way first."
  :wide_arch       => "No diamond may turn inside out, so make room before you swing."
  :after_the_wind  => "Moving a brace frees one pair of strips and ties another. Make both count."
  :guest_door      => "Three swings are enough, with the braces in the right places."
  :low_load        => "The pass is windy, so this one has to lie low."
  :out_of_the_snow => "Two small swings can add up to a large one."
  :last_cart       => "Every diamond has to change, so every brace has to move."
  :home            => "The great wall of the winter house. Take your time."
}

// The angles are those of the rising strips and then the falling ones, each from the left. A sketch
// mustn't look the same after a quarter turn, or its wall could fill the outline at other angles.
data Layout { sketch: Text, start: List<Int>, goal: List<Int> }

pub fn Level.new_game(self) -> Game {
  layout = layout_for(self)
  wall = wall_from(layout.sketch, layout.start) else panic("A level's start is unsound.")
  Game.of(wall, layout.goal) else panic("A level's goal is unsound.")
}

fn layout_for(level: Level) -> Layout {
  match level {
    :first_fold => Layout {
      sketch: """
         X o X
        X o o X
        """,
      start: [-2, -2, -2, -6, 6, 2, 2, 2],
      goal: [-4, -4, -4, -4, 4, 4, 4, 4],
    }
    :lambs_door => Layout {
      sketch: """
          o
         X o
        o   X
        """,
      start: [-3, -3, -3, 3, 3, 3],
      goal: [-5, -3, -1, 1, 3, 5],
    }
    :handcart => Layout {
      sketch: """
        o o
         X
        """,
      start: [-2, -2, 2, 2],
      goal: [-4, -4, 4, 4],
    }
    :summer_house => Layout {
      sketch: """
           o
          X X
         X o o
        o X o o
         o   o
        """,
      start: [-2, -2, -2, -2, 2, 2, 2, 2],
      goal: [-6, -3, -3, -1, 1, 3, 3, 6],
    }
    :tight_bundle => Layout {
      sketch: """
         X o
        X o o
        """,
      start: [-2, -2, -2, 2, 2, 2],
      goal: [-5, -5, -5, 5, 5, 5],
    }
    :wide_arch => Layout {
      sketch: """
         o o o o
        o X X X X
        """,
      start: [-3, -3, -3, -3, -3, 3, 3, 3, 3, 3],
      goal: [-7, -5, -2, -1, 1, -1, 1, 2, 5, 7],
    }
    :after_the_wind => Layout {
      sketch: """
        X X X o
         o o o
        X o o X
        """,
      start: [-6, -4, -3, -2, 0, 0, 2, 3, 4, 6],
      goal: [-4, -4, -4, -4, -4, 4, 4, 4, 4, 4],
    }
    :guest_door => Layout {
      sketch: """
          o o
         o o X
        o o o X
         X   X
        """,
      start: [-3, -3, -3, -3, 3, 3, 3, 3],
      goal: [-6, -3, -2, -1, 1, 2, 3, 6],
    }
    :low_load => Layout {
      sketch: """
        o   o
         o o
        o X X
         X o
        X o o
        """,
      start: [-4, -3, -2, -3, -4, 4, 3, 2, 3, 4],
      goal: [-2, -2, -2, -2, -2, 2, 2, 2, 2, 2],
    }
    :out_of_the_snow => Layout {
      sketch: """
           X
          o o
         o o o
        X o X X
         o   o
        """,
      start: [-4, -4, -4, -4, 4, 4, 4, 4],
      goal: [-5, -4, -2, -1, 1, 2, 4, 5],
    }
    :last_cart => Layout {
      sketch: """
        X o X
         o o
        o X o
        """,
      start: [-3, -3, -3, -3, 3, 3, 3, 3],
      goal: [-5, -5, -5, -5, 5, 5, 5, 5],
    }
    :home => Layout {
      sketch: """
            X
           o o
          o o o
         X X o o
        X o   X o
         o     o
        """,
      start: [-3, -3, -3, -3, -3, 3, 3, 3, 3, 3],
      goal: [-6, -6, -3, -2, -2, 2, 2, 3, 6, 6],
    }
  }
}
