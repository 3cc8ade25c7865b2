// Where the tooth is carved. It's drawn as it looks on top of the wheel, between its neighbors.
import storage
import ../bench { Bench }
import ../tooth { Tooth, tallest_knob, tooth_width }
import ./pictures { floor, height, outline }

// The drawing is measured in grains. It shows this much of each neighbor.
const margin = 5
const width = tooth_width + 2 * margin

table Pattern | label: Str | tooth: Tooth {
  blocks      | "Block"    | tooth.blocks
  spikes      | "Spike"    | Tooth { heights: [0, 0, 0, 0, 0, 3, 7, 7, 3, 0, 0, 0, 0, 0] }
  scoops      | "Scoop"    | tooth.scoop
  file        | "File"     | Tooth { heights: [0, 4, 4, 4, 4, 4, 0, 0, 4, 4, 4, 4, 4, 0] }
  slick       | "Slick"    | tooth.slick
}

// A pattern's trial rides it just as it's drawn.
expect Pattern.all.all(it => it.tooth.centered() == it.tooth)

live saved = storage.slot("bench", Bench {})
pub live carved = @saved.value.fitted

pub fn fit(tooth: Tooth) { @saved.change(it => it.fitted = tooth) }

pub fn name_of(tooth: Tooth) -> Str {
  Pattern.all.first_where(it => it.tooth == tooth)?.label else "Carved"
}

pub view Workbench() {
  <Carving/>
  <div class="segmented" role="group" aria-label="Patterns to start from">
    for pattern in Pattern.all {
      <Choice label={pattern.label} choice={pattern.tooth}/>
    }
    if @saved.value.own is some(own) {
      <Choice label="Mine" choice={own}/>
    }
  </div>
}

view Choice(label: Str, choice: Tooth) {
  <button class="small" aria-pressed={@carved == choice} on.click={fit(choice)}>
    <span>{label}</span>
  </button>
}

// The pointer that's carving, and where it last was.
data Knife { pointer: Int, at: tooth.Cut }

view Carving() {
  var knife: Knife? = none
  var cursor = tooth_width / 2

  fn cut(event: PointerEvent) {
    x = event.x / max(event.width, 1.0) * F64(width) - F64(margin)
    y = F64(floor) - event.y / max(event.height, 1.0) * F64(height)
    to = tooth.Cut {
      sector: x.floor().to_int_clamped(-margin, tooth_width + margin),
      height: y.round().to_int_clamped(0, tallest_knob),
    }

    from = @knife?.at else to
    @saved.change(it => it.carve(from, to))
    @knife = Knife { pointer: event.id, at: to }
  }

  fn lift(event: PointerEvent) {
    if @knife?.pointer == event.id { @knife = none }
  }

  fn nudge(change: Int) {
    to = tooth.Cut {
      sector: @cursor,
      height: (@carved.height_at(@cursor) + change).clamp(0, tallest_knob),
    }

    @saved.change(it => it.carve(to, to))
  }

  <svg
    class="carving"
    viewBox="0 0 {width} {height}"
    role="application"
    tabindex="0"
    aria-label="The tooth. Drag to draw its outline, or use the arrow keys."
    on.pointerdown={if event.button == 0 and @knife is none { cut(event) }}
    on.pointermove={if @knife?.pointer == event.id { cut(event) }}
    on.pointerup={lift(event)}
    on.pointercancel={lift(event)}
    on.keydown.left.prevent={@cursor = (@cursor - 1).floor_mod(tooth_width)}
    on.keydown.right.prevent={@cursor = (@cursor + 1).floor_mod(tooth_width)}
    on.keydown.up.prevent={nudge(1)}
    on.keydown.down.prevent={nudge(-1)}
  >
    <rect class="sheet" x={margin} width={tooth_width} height={floor}/>
    for sector in 0..tooth_width {
      for level in 1..=tallest_knob {
        <circle class="peg" cx={F64(margin + sector) + 0.5} cy={floor - level} r="0.07"/>
      }
    }
    <polygon class="neighbors" points={outline(@carved, -margin, tooth_width + margin, margin)}/>
    <polygon class="tooth" points={outline(@carved, 0, tooth_width, margin)}/>
    <rect class="sidewall" y={F64(height) - 0.8} width={width} height="0.8"/>
    <circle
      class="cursor"
      cx={F64(margin + @cursor) + 0.5}
      cy={floor - @carved.height_at(@cursor)}
      r="0.4"
    />
  </svg>
}
