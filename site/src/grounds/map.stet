import extra/zoomable { Zoomable }
import ../rules/consent
import ../rules/survey { Plot, Status }
import ../rules/wording
import ./plan { Spot }

const most_dots = 6
const most_letters = 10

pub view GroundsMap(plots: List<Plot>) {
  live drawing = plan.lay_out(plots)

  <figure class="map">
    <Zoomable label="Map of the cemetery" most={16.0}>
      <svg viewBox="0 0 {@drawing.width} {@drawing.height}">
        <rect class="gravel" width={@drawing.width} height={@drawing.height}/>
        for lawn in @drawing.lawns {
          <rect class="lawn" x={lawn.x} y={lawn.y} width={lawn.width} height={lawn.height} rx="26"/>
          <text class="sign" x={lawn.x + lawn.width / 2} y={lawn.y + 26}>{lawn.name}</text>
          for spot in lawn.spots {
            if plots.get(spot.plot) is some(plot) { <Stone plot={plot} spot={spot}/> }
          }
        }
        for at, tree in @drawing.trees key at {
          <circle class="tree shade-{at % 3}" cx={tree.x} cy={tree.y} r={tree.radius}/>
        }
      </svg>
    </Zoomable>
    <figcaption>
      for status in Status.all {
        <span><i class="swatch {status.name}"></i>{status.label}</span>
      }
      <span><i class="dot flag"></i>"Flagged transfer"</span>
      <span><i class="dot"></i>"Free space"</span>
    </figcaption>
  </figure>
}

view Stone(plot: Plot, spot: Spot) {
  live left = consent.spaces_left(plot.grave)
  live summary = "{plot.status().label}, {@left.with_noun("space", "spaces")} left"

  <g transform="translate({spot.x} {spot.y})">
    <a
      class="plot {plot.status().name}"
      href="/graves/{Int(plot.id)}"
      aria-label="{plot.grave.label()}: {@summary}"
    >
      <rect class="halo" x="-44" y="2" width="88" height="94" rx="12"/>
      <ellipse class="shadow" cx="3" cy="58" rx="29" ry="5"/>
      <path class="stone" d={outline(Int(plot.id) + plot.surname.size)}/>
      <rect class="stone" x="-25" y="52" width="50" height="6" rx="1.5"/>
      <text class="numeral" y="42">"{plot.grave.number}"</text>
      <text class="surname" y="75">{wording.shortened(plot.surname, most_letters)}</text>
      <SpaceDots spaces={plot.grave.spaces} left={@left}/>
      if plot.status() == :undecided {
        <g class="mark doubt"><circle cx="-21" cy="18" r="8"/><text x="-21" y="22">"?"</text></g>
      }
      if plot.flag_count() > 0 {
        <g class="mark flag"><circle cx="21" cy="18" r="8"/><text x="21" y="22">"!"</text></g>
      }
    </a>
  </g>
}

view SpaceDots(spaces: Int, left: Int) {
  if spaces > most_dots {
    <text class="count" y="90">"{left} of {spaces} free"</text>
  } else {
    for at in 0..spaces {
      <circle
        class="space"
        class.free={at >= spaces - left}
        cx={10 * at - 5 * (spaces - 1)}
        cy="86"
        r="3.2"
      />
    }
  }
}

// The shapes mean nothing. They only keep the rows from looking stamped out.
fn outline(variety: Int) -> Str {
  match variety.floor_mod(3) {
    0 => "M-20 52V30a20 20 0 0 1 40 0V52Z"
    1 => "M-20 52V32Q-20 15 0 8Q20 15 20 32V52Z"
    else => "M-20 52V23H-13a13 13 0 0 1 26 0H20V52Z"
  }
}
