// Moving the cursor, and drawing the path and the obstacles as it goes.
part of app

// Stops at the edge of the plot.
pub fn App.move(edit self, east: Int, south: Int, squares: Int) {
  // These keys are held down, and repeat faster than a large plot can be planned.
  claim Plan.new never called

  start = @cursor
  var passed = List<Spot>()
  for _ in 0..squares {
    next = @cursor.moved(east, south)
    if not @plot().contains(next) { break }
    @cursor = next
    passed.push(next)
  }

  if @drawing is some(drawing) {
    @draw(drawing, passed, ToolChange.of_step(drawing, start, @cursor))
  }
}

pub fn App.toggle_drawing(edit self, drawing: Drawing) {
  if @drawing == drawing { return @stop_drawing() }
  @drawing = drawing
  @draw(drawing, [@cursor], ToolChange {})
}

pub fn App.stop_drawing(edit self) {
  @drawing = none
  @catch_up()
}

fn App.draw(edit self, drawing: Drawing, spots: [Spot], tools: ToolChange) {
  match drawing {
    :path => @lay_path(spots, tools)
    :obstacle => @put_obstacles(spots, tools)
  }
}

fn App.put_obstacles(edit self, spots: [Spot], tools: ToolChange) {
  @change_without_planning(tools, (edit changed) => {
    for spot in spots { changed.put_obstacle(spot) }
  })
}

fn App.lay_path(edit self, spots: [Spot], tools: ToolChange) {
  free = spots.filter(spot => not @plot().stems.has(spot))
  if free.size < spots.size {
    @notice = :warning("The path skips a square where a stem stands.")
  }

  @change_without_planning(tools, (edit changed) => {
    for spot in free { changed.lay_path(spot) }
  })
}

// Moves forward or back through the cuts in their order, and then the blocked stems.
pub fn App.visit_marked(edit self, step: Int) {
  @catch_up()
  stops = @plan().cuts.map(cut => cut.stump) + @plan().blocked()
  if stops.is_empty() {
    @notice = :warning("No stem is marked.")
    return
  }

  next = if stops.find(@cursor) is some(at) { at + step } else { min(step, 0) }
  @cursor = stops[next.floor_mod(stops.size)]
  @stop_drawing()
}
