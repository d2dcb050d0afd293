// The buttons at the top of the page.
import icons { Icon }
import widgets/dialog
import ./desk { Sheet }
import ./guide_sheet { GuideSheet }

action ask_to_start_over() {
  skip if running

  is_sure = await dialog.confirm(
    "Start over?",
    detail: "This clears all that you’ve said about this road.",
    accept: "Clear this road",
    is_destructive: true,
  )
  if is_sure { desk.start_over() }
}

pub view Toolbar() {
  var shows_guide = false

  <div class="row">
    <div class="segmented" role="group" aria-label="Which road">
      for sheet in Sheet.all {
        <button aria-pressed={desk.sheet == sheet} on.click={desk.turn_to(sheet)}>
          {sheet.title}
        </button>
      }
    </div>
    <button class="ghost" on.click={@shows_guide = true}>
      <Icon name={icons.book_open}/>"Labeling guide"
    </button>
    <button class="ghost" disabled={desk.is_blank} on.click={ask_to_start_over()}>
      "Start over"
    </button>
    <button
      class="ghost icon"
      aria-label="Undo"
      data-tip="Undo"
      disabled={not desk.can_undo}
      on.click={desk.step_back()}
    >
      <Icon name={icons.undo_2}/>
    </button>
    <button
      class="ghost icon"
      aria-label="Redo"
      data-tip="Redo"
      disabled={not desk.can_redo}
      on.click={desk.step_forward()}
    >
      <Icon name={icons.redo_2}/>
    </button>
  </div>
  if @shows_guide { <GuideSheet on.close={@shows_guide = false}/> }
}
