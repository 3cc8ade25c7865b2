// The latest runs, each with its fender as it was at the end, and a map of the one that's under
// way.
import storage
import widgets/toasts
import ../rack { Rack }
import ../run { Record }
import ../surface { column_count }
import ../trail
import ../world { trailhead }
import ./pictures { Fender, Tread }
import ./wording { run_verdict }

// It has a slot of its own, so that damage to it can't cost her the tooth.
live saved = storage.slot("rack", Rack(), from_text: Rack.read)

pub fn keep(record: Record) {
  @saved.change(it => it.add(record))
  if record.ending == :bogged {
    toasts.show(
      "She bogged down, and walked back. Try square edges, or more speed to clear the grooves."
    )
  }
}

pub view Records() {
  live entries = @saved.value.entries()

  <ol
    class="rack"
    tabindex={if @entries.size > 1 { 0 } else { -1 }}
    aria-label="The fenders from the latest runs"
  >
    for entry in @entries {
      record = entry.record
      <li>
        <Fender spatter={record.spatter}/>
        <Tread carved={record.tooth}/>
        <strong>{run_verdict(record)}</strong>
        <small>"Run {entry.number}, {record.spatter.size.with_noun("grain", "grains")}"</small>
        <div class="remarks">
          if not record.is_mine { <span>"Rode alone"</span> }
          if record.has_mixed_teeth { <span class="mixed">"Mixed teeth"</span> }
          if record.dabs > 0 {
            <span class="dabs">{record.dabs.with_noun("dab", "dabs")}</span>
          }
        </div>
      </li>
    }
  </ol>
}

// The map has one unit for this many columns, and its hills are drawn steeper than they are.
const map_scale = 20

fn map_y(height: Int) -> F64 { 30.0 - F64(height) * 0.27 }

pub view Progress(seconds: F32, share: F32, is_trial: Bool) {
  name = if is_trial { "Trial" } else { "Run {@saved.value.next_number()}" }
  column = trail.column_at(trailhead + share * trail.length) % column_count

  <div class="progress">
    <svg viewBox="0 0 {column_count / map_scale} 42" aria-hidden="true">
      <Profile/>
      <circle
        cx={F64(column) / F64(map_scale)}
        cy={map_y(trail.laid_height(column)) - 3.0}
        r="3.6"
      />
    </svg>
    <p>"{name}: {seconds.to_fixed(1)} s"</p>
  </div>
}

view Profile() {
  for puddle in trail.puddles key puddle.start {
    <rect
      class="water"
      x={puddle.start / map_scale}
      y={map_y(puddle.level)}
      width={(puddle.end - puddle.start) / map_scale}
      height="6"
    />
  }
  for k, stretch in trail.stretches key k {
    end = trail.stretches.get(k + 1)?.start else column_count
    <polygon
      class={stretch.soil.name}
      points={hillside(stretch.start / map_scale, end / map_scale)}
    />
  }
}

fn hillside(first: Int, last: Int) -> Text {
  var corners = "{first},42"
  for x in first..=last {
    corners.add(" {x},{map_y(trail.laid_height(x * map_scale)).to_fixed(1)}")
  }

  "{corners} {last},42"
}
