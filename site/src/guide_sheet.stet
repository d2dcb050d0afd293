// The labeling guide, for her to read. Its labels come from the rules, so the two can't disagree.
import icons { Icon }
import widgets/dialog
import ./picture/picture { Sample }
import ./rules/answers { Answer, Topic }
import ./rules/guide
import ./wording

pub view GuideSheet(on.close) {
  <dialog.Sheet side={:right} aria-label="Sample labeling guide" on.close={on.close()}>
    <div class="stack">
      <header class="row">
        <h2>"Sample labeling guide"</h2>
        <button class="ghost icon end" aria-label="Close" on.click={on.close()}>
          <Icon name={icons.x}/>
        </button>
      </header>
      <p>
        "Label what you saw, and flag what you guessed. A hidden stretch gets no surface, bridge or "
        "ford. These labels are in OpenStreetMap’s style. If your project has instructions of its "
        "own, follow those."
      </p>
      for topic in Topic.all {
        <h3>{wording.question(topic)}</h3>
        <ul>
          for i, answer in wording.choices(topic) key i { <Entry answer={answer}/> }
        </ul>
      }
    </div>
  </dialog.Sheet>
}

view Entry(answer: Answer) {
  labels = guide.labels_from(answer)

  <li class="entry">
    <Sample answer={answer}/>
    <div>
      <p>
        <strong>{wording.name(answer)}</strong>" "<span class="muted">{wording.clue(answer)}</span>
      </p>
      for label in labels { <code>{label.text()}</code>" " }
      if labels.is_empty() { <small>"Adds no label to the road."</small> }
    </div>
  </li>
}
