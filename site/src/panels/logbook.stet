// The latest runs, each with its fender as it was at the end, and a map of the one that's under
// way.
import shading { direction }
import storage
import ../draw/specks
import ../fender { Splat, first_angle, inner_radius, last_angle, outer_radius }
import ../grain { Grain }
import ../rack { Rack }
import ../run { Record }
import ../surface { column_count }
import ../trail
import ../world { trailhead }
import ./gauges { percent }
import ./workbench { Tread }

// It has a slot of its own, so that damage to it can't cost her the tooth.
live saved = storage.slot("rack", Rack(), from_text: Rack.read)

pub fn keep(record: Record) { @saved.change(it => it.add(record)) }

pub fn verdict(record: Record) -> Text {
  match record.ending {
    :finished => "Lap in {record.seconds.to_fixed(1)} s"
    :bogged => "Bogged at {percent(record.share)}%"
    :abandoned => "Quit at {percent(record.share)}%"
  }
}

pub view Records() {
  live entries = @saved.value.entries()

  <ol
    class="rack"
    tabindex={if @entries.size > 1 { 0 } else { -1 }}
    aria-label="The fenders from the latest runs"
  >
    for entry in @entries {
      record = entry.record
      <li>
        <Fender spatter={record.spatter}/>
        <Tread carved={record.tooth}/>
        <strong>{verdict(record)}</strong>
        <small>"Run {entry.number}, {record.spatter.size.with_noun("grain", "grains")}"</small>
        <div class="remarks">
          if not record.is_mine { <span>"Rode alone"</span> }
          if record.has_mixed_teeth { <span class="mixed">"Mixed teeth"</span> }
          if record.dabs > 0 {
            <span class="dabs">{record.dabs.with_noun("dab", "dabs")}</span>
          }
        </div>
      </li>
    }
  </ol>
}

// In an SVG, y runs down.
pub view Fender(spatter: [Splat]) {
  radius = (inner_radius + outer_radius) / 2
  (front, back) = (direction(first_angle + 0.06) * radius, direction(last_angle - 0.06) * radius)

  <svg class="fender" viewBox="-70 -72 106 62" aria-hidden="true">
    <path
      d="M {front.x} {-front.y} A {radius} {radius} 0 0 0 {back.x} {-back.y}"
      stroke-width={outer_radius - inner_radius}
    />
    for k, splat in spatter key k {
      (red, green, blue) = bytes_of(splat.grain)
      <circle cx={splat.at.x} cy={-splat.at.y} r="1.05" fill="rgb({red} {green} {blue})"/>
    }
  </svg>
}

fn bytes_of(grain: Grain) -> (u32, u32, u32) {
  packed = specks.color_of(grain).opaque().to_packed()
  (packed & 255, (packed >> 8) & 255, (packed >> 16) & 255)
}

// The map has one unit for this many columns, and its hills are drawn steeper than they are.
const map_scale = 20

fn map_y(height: Int) -> F64 { 30.0 - F64(height) * 0.27 }

pub view Progress(seconds: F32, share: F32, is_trial: Bool) {
  name = if is_trial { "Trial" } else { "Run {@saved.value.next_number()}" }
  column = trail.column_at(trailhead + share * trail.length) % column_count

  <div class="progress">
    <svg viewBox="0 0 {column_count / map_scale} 42" aria-hidden="true">
      <Profile/>
      <circle
        cx={F64(column) / F64(map_scale)}
        cy={map_y(trail.laid_height(column)) - 3.0}
        r="3.6"
      />
    </svg>
    <p>"{name}: {seconds.to_fixed(1)} s"</p>
  </div>
}

view Profile() {
  for puddle in trail.puddles key puddle.start {
    <rect
      class="water"
      x={puddle.start / map_scale}
      y={map_y(puddle.level)}
      width={(puddle.end - puddle.start) / map_scale}
      height="6"
    />
  }
  for k, stretch in trail.stretches key k {
    end = trail.stretches.get(k + 1)?.start else column_count
    <polygon
      class={stretch.soil.name}
      points={hillside(stretch.start / map_scale, end / map_scale)}
    />
  }
}

fn hillside(first: Int, last: Int) -> Text {
  var corners = "{first},42"
  for x in first..=last {
    corners.add(" {x},{map_y(trail.laid_height(x * map_scale)).to_fixed(1)}")
  }

  "{corners} {last},42"
}
