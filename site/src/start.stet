// The first step, which introduces the road.
import icons { Icon }
import ./interview

pub view Start() {
  <div class="stack prose">
    <h2 id="step-heading" tabindex="-1">"One line, but not one set of labels"</h2>
    <p>
      "Say that you’ve traced this road from Kalema to a farm. It turns into a track, crosses "
      "water and vanishes under trees. A relief driver needs to know which part is which, so the "
      "line has to be split wherever something changes."
    </p>
    <p>"Four questions will find those points. It’s always fine to say that you can’t tell."</p>
    <div class="row">
      <button class="primary" on.click={interview.go_on()}>
        "Start labeling" <Icon name={icons.arrow_right}/>
      </button>
    </div>
  </div>
}
