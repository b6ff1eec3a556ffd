import ../office
import ../rules/story { Chapter }
import ../rules/wording
import ./chart { Passage, Row }

// The list below it says all that this does, so a screen reader is given just its name.
pub view Lifelines(chapters: List<Chapter>) {
  live drawing = chart.lay_out(office.archive, chapters)

  <figure>
    <div class="scroller">
      <svg
        viewBox="0 0 {chart.width} {@drawing.height}"
        role="img"
        aria-label="Chart of the steps listed below"
      >
        for tick in @drawing.ticks {
          <GridLine x={tick.x} height={@drawing.height} label="{tick.year}"/>
        }
        <GridLine x={chart.right} height={@drawing.height} label="Today"/>
        for row in @drawing.rows { <Lifeline row={row}/> }
        for passage in @drawing.passages { <Handover passage={passage}/> }
      </svg>
    </div>
    <figcaption>
      <span><i class="alive"></i>"Alive"</span>
      <span><i class="alive dotted"></i>"Perhaps alive"</span>
      <span><i></i>"Held the right"</span>
      if chapters.any(it => not it.is_certain) {
        <span><i class="supposed"></i>"In this reading"</span>
      }
      if chapters.any(it => it.step.effect.is_void()) {
        <span>
          <i class="void dotted"></i>
          if chapters.any(it => it.awaits_kin) { "May have no effect" } else { "No effect" }
        </span>
      }
    </figcaption>
  </figure>
}

view GridLine(x: Int, height: Int, label: Str) {
  <g class="grid-line">
    <line x1={x} x2={x} y1={chart.top - 4} y2={height}/>
    <text x={x} y="12">{label}</text>
  </g>
}

view Lifeline(row: Row) {
  <g class="lifeline" transform="translate(0 {row.y})">
    <text x={chart.left - 12} y="5">
      {wording.shortened(office.register.name_of(row.person), 20)}
    </text>
    for at, stretch in row.life key at {
      <line class="life" class.perhaps={not stretch.is_certain} x1={stretch.from} x2={stretch.to}/>
    }
    for at, stretch in row.tenures key at {
      <line
        class="tenure"
        class.supposed={not stretch.is_certain}
        x1={stretch.from}
        x2={stretch.to}
      />
    }
  </g>
}

view Handover(passage: Passage) {
  <g
    class="handover"
    class.supposed={not passage.is_certain}
    class.void={passage.is_void}
    transform="translate({passage.x} 0)"
  >
    for at, y in passage.to key at { <line y1={passage.from} y2={y}/> }
    for at, y in passage.to key at {
      <circle class="landing" cy={y} r="4.5"/>
    }
    <circle cy={passage.from} r="9.5"/>
    <text y={passage.from + 4}>"{passage.number}"</text>
  </g>
}
