// The road that's being worked on. Every change to it goes through this file, which saves it and
// lets it be undone.
import storage
import extra/undo { History }
import ./interview
import ./rules/guide
import ./rules/practice
import ./rules/road { Road }

live saved = storage.slot("practice-road", practice.blank_road(), on.outside_change: forget_past())
var history = History<Road>.new()

pub live current = @saved.value
pub live was_unreadable = @saved.is_unreadable
pub live length = @current.survey.length()
pub live stretches = guide.stretches(@current.survey).all
pub live can_undo = @history.can_undo()
pub live can_redo = @history.can_redo()

pub fn change(make_change: fn(edit Road)) {
  var changed = copy @current
  make_change(edit changed)
  if changed != @current { @history.record(@current) }
  save(changed)
}

pub fn step_back() {
  var changed = copy @current
  if @history.undo(edit changed) { save(changed) }
}

pub fn step_forward() {
  var changed = copy @current
  if @history.redo(edit changed) { save(changed) }
}

fn save(changed: Road) {
  @saved.set(changed)
  interview.clear_draft()
}

// After another tab has saved, an undo or an opened mark could erase its work.
fn forget_past() {
  @history.clear()
  interview.clear_draft()
}
