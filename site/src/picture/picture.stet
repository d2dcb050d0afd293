// Draws a survey as the road would look from above.
import ../rules/answers { Answer, Seen, Sight, Surface, Water, Way }
import ../rules/survey { Survey }
import ../viewport
import ./scenery { Band, band_of, height, road_y, stream_points }

// A narrow window gets a narrower drawing, so that what's in it stays large enough to make out.
live width = (F64(viewport.width) * 1.3).clamp(520.0, 1200.0)

pub view Picture(survey: Survey, description: Str, has_homes_at_ends: Bool = false) {
  live scale = @width / F64(survey.length())
  live ways = survey.seen.map(seen => (seen.way, seen.surface)).all
  live waters = survey.seen.map(seen => seen.water).all.filter(run => run.value != :dry)
  live covers = survey.seen.map(seen => seen.sight).all.filter(run => run.value != :clear)

  <svg class="picture" viewBox="0 0 {@width} {height}" role="img" aria-label={description}>
    <Land band={Band { left: 0.0, right: @width }}/>
    for run in @waters key run.from { <Stream band={band_of(run, @scale)}/> }
    for run in @ways key run.from {
      <Roadway band={band_of(run, @scale)} way={run.value.0} surface={run.value.1}/>
    }
    if has_homes_at_ends {
      <Homes band={Band { left: -4.0, right: 34.0 }} reach={80.0}/>
      <Homes band={Band { left: @width - 26.0, right: @width - 6.0 }} reach={45.0}/>
    }
    for run in @waters key run.from {
      <Crossing band={band_of(run, @scale)} water={run.value}/>
    }
    for run in @covers key run.from { <Cover band={band_of(run, @scale)} sight={run.value}/> }
  </svg>
}

// A close-up of what one answer looks like.
pub view Sample(answer: Answer) {
  seen = Seen { way: :road, surface: :unpaved }.answered(answer)
  whole = Band { left: 140.0, right: 260.0 }
  water = Band { left: 183.0, right: 217.0 }

  <svg class="sample" viewBox="150 56 100 80" aria-hidden="true">
    <rect class="ground" x={whole.left} width={whole.width()} height={height}/>
    if seen.water != :dry { <Stream band={water}/> }
    <Roadway band={whole} way={seen.way} surface={seen.surface}/>
    <Crossing band={water} water={seen.water}/>
    <Cover band={Band { ..whole, left: 185.0 }} sight={seen.sight}/>
  </svg>
}

view Land(band: Band) {
  <rect class="ground" x={band.left} width={band.width()} height={height}/>
  for i, plot in band.scatter(88.0) key i {
    <g transform="translate({plot.x} {plot.y}) rotate({plot.tone * 3 - 8})">
      <rect
        class="field tone-{plot.tone}"
        x={-plot.size / 2.0}
        y="-22"
        width={plot.size}
        height="44"
      />
      <line class="furrows" x1={-plot.size / 2.0} x2={plot.size / 2.0}/>
    </g>
  }
  for i, bush in band.scatter(46.0) key i {
    if bush.distance_from_road() > 22.0 and bush.tone > 0 {
      <Tree x={bush.x} y={bush.y} radius={bush.size / 4.0 - 3.5} tone={bush.tone}/>
    }
  }
}

view Tree(x: F64, y: F64, radius: F64, tone: Int) {
  <circle class="shade" cx={x + radius / 4.0} cy={y + radius / 3.0} r={radius}/>
  <circle class="crown tone-{tone}" cx={x} cy={y} r={radius}/>
  <circle class="sunlit" cx={x - radius / 4.0} cy={y - radius / 4.0} r={radius * 0.55}/>
}

view Homes(band: Band, reach: F64) {
  for i, home in band.scatter(20.0) key i {
    if 17.0 < home.distance_from_road() < reach {
      <g transform="translate({home.x} {home.y}) rotate({home.tone * 7 - 10})">
        <rect class="shade" x="-4" y="-2" width="12" height="9"/>
        <rect class="roof tone-{home.tone}" x="-6" y="-4.5" width="12" height="9"/>
        <rect class="shade" x="-6" width="12" height="4.5" opacity="0.5"/>
      </g>
    }
  }
}

fn stream_width(band: Band) -> F64 { max(band.width() * 0.55, 5.0) }

view Stream(band: Band) {
  points = stream_points(band.middle())

  <polyline class="banks" points={points} stroke-width={stream_width(band) + 12.0}/>
  <polyline class="stream" points={points} stroke-width={stream_width(band)}/>
  <polyline class="current" points={points} stroke-width={stream_width(band) / 2.5}/>
}

view Roadway(band: Band, way: Way, surface: Surface) {
  points = band.road_points()

  <g class="roadway way-{way.name} surface-{surface.name}">
    <polyline class="verge" points={points}/>
    <polyline class="bed" points={points}/>
    <polyline class="center" points={points}/>
  </g>
  if way == :street { <Homes band={band} reach={52.0}/> }
}

view Crossing(band: Band, water: Water) {
  reach = max(band.width(), 9.0) / 2.0
  wet = stream_width(band) / 2.0

  <g class="crossing {water.name}" transform="translate({band.middle()} {road_y(band.middle())})">
    match water {
      :bridge => {
        <rect class="shade" x={2.0 - reach} y="-4" width={reach * 2.0} height="23"/>
        <rect class="deck" x={-reach} y="-11" width={reach * 2.0} height="22"/>
        <path class="wall" d="M{-reach} -11H{reach}M{-reach} 11H{reach}"/>
      }
      :ford => {
        <ellipse class="sand" rx={reach + 4.0} ry="13"/>
        <rect class="shallows" x={-wet} y="-14" width={wet * 2.0} height="28"/>
      }
      :culvert => <path class="wall" d="M-4 -11H4M-4 11H4"/>
      :unsure => {
        <circle class="puzzle" r="12"/>
        <text y="5.5">"?"</text>
      }
      :dry => {}
    }
  </g>
}

view Cover(band: Band, sight: Sight) {
  <g class="cover {sight.name}">
    match sight {
      :trees => {
        <polyline class="undergrowth" points={band.road_points()}/>
        for i, tree in band.clump(13.0) key i {
          <Tree x={tree.x} y={tree.y} radius={tree.size + 1.0} tone={tree.tone}/>
        }
      }
      :cloud => <g class="puffs">
        for i, puff in band.clump(18.0) key i {
          <circle cx={puff.x} cy={puff.y} r={puff.size + 4.0}/>
        }
      </g>
      :shadow => <rect
        class="gloom"
        x={band.left}
        y="-10"
        width={band.width()}
        height={height + 20.0}
      />
      :clear => {}
    }
    if sight != :clear { <polyline class="guess" points={band.road_points()}/> }
  </g>
}
