// The changes that can be undone and redone.
import ./draft { Draft }
import ./drawing { Drawing, Pen }
import ./ground { Spot }
import ./plot { Stem }

// Each entry holds a whole plot, so the oldest are let go.
const max_undo_steps = 100

// What undo or redo puts back besides the map and the cursor. Only a step of drawing has a pen, and
// only mapping or correcting a stem has the stem that a new one starts from.
pub data Tools { pen: Pen? = none, last_stem: Stem? = none }

// The tools as they were on each side of a change. Most changes have none.
pub data ToolChange { before: Tools = Tools {}, after: Tools = Tools {} }

pub fn ToolChange.of_step(drawing: Drawing, start: Spot, end: Spot) -> ToolChange {
  ToolChange {
    before: Tools { pen: Pen { drawing, spot: start } },
    after: Tools { pen: Pen { drawing, spot: end } },
  }
}

pub fn ToolChange.of_stem(before: Stem, after: Stem) -> ToolChange {
  ToolChange { before: Tools { last_stem: before }, after: Tools { last_stem: after } }
}

// `draft` is the map on the far side of a change, and `cursor` is where the change was made. For a
// step of drawing, that's where the step ended.
type Entry { draft: Draft, cursor: Spot, tools: ToolChange }

pub type History { past: List<Entry> = [], undone: List<Entry> = [] }

pub fn History.new() -> History { History {} }

pub fn History.record(edit self, take before: Draft, cursor: Spot, tools: ToolChange) {
  if @past.size == max_undo_steps { @past.remove(0) }
  @past.push(Entry { draft: before, cursor, tools })
  @undone.clear()
}

// Puts the map back, and returns where the change was made and the tools from before it.
pub fn History.undo(edit self, edit draft: Draft) -> (Spot, Tools)? {
  entry = try @past.pop()
  @undone.push(Entry { ..entry, draft: replace(edit draft, entry.draft) })
  (entry.cursor, entry.tools.before)
}

// Changes the map again, and returns where the change was made and the tools from after it.
pub fn History.redo(edit self, edit draft: Draft) -> (Spot, Tools)? {
  entry = try @undone.pop()
  @past.push(Entry { ..entry, draft: replace(edit draft, entry.draft) })
  (entry.cursor, entry.tools.after)
}
