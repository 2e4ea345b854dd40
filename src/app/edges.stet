// Setting the clear ground beyond the plot's edges.
part of app

pub fn App.toggle_open_edges(edit self) {
  were_closed = @plot().clear_ground == closed_edges
  figures = if were_closed { open_edges } else { closed_edges }
  @change_and_plan((edit changed) => changed.set_clear_ground(figures))
  @notice = :news(
    if were_closed {
      "Stems may now fall past the edge. Check that the ground there is clear."
    } else {
      "Stems now fall only inside the plot."
    }
  )
}

// The form stays open if it has a mistake.
pub fn App.submit_clear_ground(edit self, form: ClearGroundForm) {
  figures = form.to_clear_ground(@plot().clear_ground) catch mistake {
    @notice = :warning(mistake.message())
    return
  }

  @change_and_plan((edit changed) => changed.set_clear_ground(figures))
  @dialog = :closed
}
