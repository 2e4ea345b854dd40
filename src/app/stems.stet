// Mapping, correcting and erasing stems.
part of app

// The stem under the cursor, or else the last one that was mapped.
pub fn App.likely_stem(self) -> Stem { @plot().stems.get(@cursor) else @last_stem }

fn App.put_stem(edit self, stem: Stem) -> ignorable Bool {
  spot = @cursor
  marks = @plot().marked.size
  tools = ToolChange.of_stem(@last_stem, stem)
  is_done = @change_and_plan(tools, (edit changed) => changed.put_stem(spot, stem))
  if is_done { @last_stem = stem }
  @warn_of_lost_marks(marks)
  is_done
}

pub fn App.put_stem_aged(edit self, age: Int) {
  year = Year.of(@plot().year - age) else {
    @notice = :warning("That's before the year 1000.")
    return
  }

  @put_stem(Stem { ..@likely_stem(), year })
}

// The form stays open if it has a mistake.
pub fn App.submit_stem(edit self, form: StemForm) {
  stem = form.to_stem(@likely_stem()) catch mistake {
    @notice = :warning(mistake.message)
    return
  }

  if @put_stem(stem) { @dialog = :closed }
}

pub fn App.erase(edit self) {
  spot = @cursor
  @change_and_plan((edit changed) => changed.erase(spot))
}
