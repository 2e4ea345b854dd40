// What the cursor can lay as it moves.
import ./ground { Spot }

pub type Drawing = path | obstacle

// What was being drawn, and the square to draw on from.
pub data Pen { drawing: Drawing, spot: Spot }
