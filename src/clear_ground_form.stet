// What the grower has typed for the clear ground. A field that's left blank keeps its figure.
import ./clear_ground { ClearGround, Clearance }
import ./form_field { number_or }

pub data ClearGroundForm { north: Text = "", east: Text = "", south: Text = "", west: Text = "" }

pub data Mistake { side: Text }

pub fn Mistake.message(self) -> Text {
  "Give the clear ground to the {@side} in whole metres, from 0 to 99."
}

pub fn ClearGroundForm.to_clear_ground(self, offered: ClearGround) -> ClearGround {
  ClearGround {
    north: figure("north", @north, offered.north),
    east: figure("east", @east, offered.east),
    south: figure("south", @south, offered.south),
    west: figure("west", @west, offered.west),
  }
}

fn figure(side: Str, typed: Str, offered: Clearance) -> Clearance {
  number = number_or(typed, offered) else fail Mistake { side }
  Clearance.of(number) else fail Mistake { side }
}
