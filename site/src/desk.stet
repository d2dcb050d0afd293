// The road that's being worked on. Every change to it goes through this file.
import ./interview
import ./rules/guide
import ./rules/practice
import ./rules/road { Road }

pub var current = practice.blank_road()
pub live length = @current.survey.length()
pub live stretches = guide.stretches(@current.survey).all

pub fn change(make_change: fn(edit Road)) {
  var changed = @current
  make_change(edit changed)
  @current = changed
  interview.clear_draft()
}
