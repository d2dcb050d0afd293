// Draws her line's real shape, with its stretches and the part that she's picking.
import ../rules/draft { Span }
import ../rules/her_labels { HerLabels }
import ../rules/line { Line, Point }
import ../rules/pieces
import ../rules/survey { Survey }
import ./frame { Frame, height, width }
import ./start_word { Spot }

fn polyline(points: [Point], fitted: Frame) -> Text {
  points
    .map(point => {
      (x, y) = fitted.spot(point.place)
      "{x.to_fixed(1)},{y.to_fixed(1)}"
    })
    .join(" ")
}

pub view Shape(traced: Line, survey: Survey, hers: HerLabels, picked: Span?) {
  live fitted = Frame(traced.points)
  live spots = traced.points.map(place => @fitted.spot(place))
  live all_pieces = pieces.split(traced, survey, hers)

  <svg
    class="shape"
    viewBox="0 0 {width} {height}"
    role="img"
    aria-label="Your line, with north up"
  >
    <text class="north" x={width - 18.0} y="20">"N ↑"</text>
    if picked is some(span) {
      <polyline class="picked" points={polyline(traced.part(span.from, span.to), @fitted)}/>
    }
    <polyline class="casing" points={polyline(traced.part(0, traced.length), @fitted)}/>
    // The guesses go on top, so that a short one isn't lost under its neighbors' ends.
    for is_guess in [false, true] {
      for piece in @all_pieces key piece.stretch.from {
        if piece.stretch.value.is_guess != is_guess { continue }
        <polyline class="part" class.guessed={is_guess} points={polyline(piece.points, @fitted)}/>
      }
    }
    for i in 1..@all_pieces.size {
      (x, y) = @fitted.spot(@all_pieces[i].points[0].place)
      is_on_guess = @all_pieces[i - 1..i + 1].any(piece => piece.stretch.value.is_guess)
      <circle
        class="joint"
        class.dark-dot={is_on_guess}
        cx={x}
        cy={y}
        r={if is_on_guess { 1.2 } else { 2.0 }}
      />
    }
    <StartDot spots={@spots}/>
  </svg>
}

view StartDot(spots: List<Spot>) {
  (x, y) = spots[0]
  (word_x, word_y) = start_word.middle(spots)

  <circle class="start" cx={x} cy={y} r="5.5"/>
  <text class="start-word" x={word_x} y={word_y} dy="0.35em">"Start"</text>
}
