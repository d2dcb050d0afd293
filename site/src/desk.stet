// The road that's being worked on. Every change to it goes through this file, which saves it and
// lets it be undone.
import json { Json }
import storage
import extra/undo { History }
import ./interview
import ./losses { warn }
import ./rules/practice
import ./rules/road { Road }
import ./rules/survey { Survey }

pub table Sheet | title: Str {
  practice      | "Practice road"
  own           | "My road"
}

Sheet is Json

fn Sheet.blank_road(self) -> Road {
  match self {
    :practice => practice.blank_road()
    :own => Road { survey: Survey(1000) }
  }
}

// Each tab has its own choice, so that the practice road can stay open beside her own.
live chosen = storage.slot("sheet", Sheet.practice, area: :tab)

// Earlier versions of the page saved a road here. It's only read, until her next change to it.
live earlier_practice = storage.slot("practice-road", Sheet.practice.blank_road())
live earlier_own = storage.slot("own-road", Sheet.own.blank_road())

// In any area but :unsent, a power cut can take the last minute of her work.
live practice_slot = storage.slot(
  "practice-road",
  @earlier_practice.value,
  area: :unsent,
  on.outside_change: forget_past(:practice),
)

live own_slot =
  storage.slot("own-road", @earlier_own.value, area: :unsent, on.outside_change: forget_past(:own))

var histories = Sheet.all.map(_ => History<Road>.new())

pub live sheet = @chosen.value
pub live current = if @sheet == :own { @own_slot.value } else { @practice_slot.value }

pub live was_unreadable = if @sheet == :own {
  @own_slot.is_unreadable or (@own_slot.found is none and @earlier_own.is_unreadable)
} else {
  @practice_slot.is_unreadable or (@practice_slot.found is none and @earlier_practice.is_unreadable)
}

pub live is_blank = @current == @sheet.blank_road()
pub live length = @current.survey.length()
pub live stretches = @current.stretches()
pub live can_undo = @histories[Int(@sheet)].can_undo()
pub live can_redo = @histories[Int(@sheet)].can_redo()

task keep_refused_save {
  run while @practice_slot.has_failed or @own_slot.has_failed

  losses.ask_before_leaving()
}

// Returns false, and changes nothing, if another tab had got there first.
pub fn change(make_change: fn(edit Road)) -> ignorable Bool {
  var changed = copy @current
  make_change(edit changed)
  if changed != @current { @histories[Int(@sheet)].record(@current) }
  save(changed)
}

pub fn turn_to(next: Sheet) {
  if next == @sheet { return }
  @chosen.set(next)
  interview.go_to(:start)
}

pub fn start_over() {
  interview.drop_draft_quietly()
  blank = @sheet.blank_road()
  if change(it => it = blank) { interview.go_to(:start) }
}

pub fn step_back() {
  var changed = copy @current
  if @histories[Int(@sheet)].undo(edit changed) { save(changed) }
}

pub fn step_forward() {
  var changed = copy @current
  if @histories[Int(@sheet)].redo(edit changed) { save(changed) }
}

fn replace_if_unchanged(edit saved: Road, shown: Road, changed: Road) -> Bool {
  claim result == (old saved == shown)
  claim identical(saved, if result { changed } else { old saved })

  if saved != shown { return false }
  saved = changed
  true
}

// A tab that was frozen may not have heard of another tab's work, and mustn't save over it.
fn save(changed: Road) -> ignorable Bool {
  shown = copy @current
  is_accepted = if @sheet == :own {
    @own_slot.change(saved => replace_if_unchanged(edit saved, shown, changed))
  } else {
    @practice_slot.change(saved => replace_if_unchanged(edit saved, shown, changed))
  }

  if not is_accepted {
    forget_past(@sheet)
    warn(
      "Another tab had changed this road, so your change wasn’t made. Look it over, and try again."
    )
  }

  interview.drop_draft_with_warning()
  is_accepted
}

// After another tab has saved, an undo or an opened mark could erase its work.
fn forget_past(changed: Sheet) {
  @histories[Int(changed)].clear()
  if changed == @sheet { interview.drop_draft_with_warning() }
}
