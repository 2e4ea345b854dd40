// What the grower has typed for the clear ground. A field that's left blank keeps its figure.
import ./clear_ground { ClearGround, Clearance }
import ./stem_form { number_or }

pub data ClearGroundForm { north: Text = "", east: Text = "", south: Text = "", west: Text = "" }

pub data BadFigure { side: Text }

pub fn ClearGroundForm.to_clear_ground(self, offered: ClearGround) -> ClearGround {
  ClearGround {
    north: figure("north", @north, offered.north),
    east: figure("east", @east, offered.east),
    south: figure("south", @south, offered.south),
    west: figure("west", @west, offered.west),
  }
}

fn figure(side: Str, typed: Str, offered: Clearance) -> Clearance {
  number = number_or(typed, offered) else fail BadFigure { side }
  Clearance.of(number) else fail BadFigure { side }
}
