// Recording the harvest, and going on to next year.
part of app

// The box says what would be harvested, so its plan has to be up to date too.
pub fn App.ask_about_next_year(edit self) {
  @catch_up()
  @dialog = :next_year
}

pub fn App.start_next_year(edit self, felled: Felled) {
  @dialog = :closed
  @catch_up()
  ended = @draft
  cut = ended.outlook().plan.stumps(felled).size
  @notice = :news("Harvested {cut.with_noun("stem", "stems")}. The rest are a year older.")
  @change_and_plan((edit changed) => changed = ended.outlook().plan.next_year(felled))
}
