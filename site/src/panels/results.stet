// What the trials have found: the boards, and the report of any one trial.
import fields
import icons { Icon }
import storage
import extra/data_table
import widgets/dialog
import ../board { Boards }
import ../fender
import ../grain { Soil }
import ../report { Report, Split }
import ../trail
import ../world { steps_per_second }
import ./level_choice { LevelChoice }
import ./pictures { Fender, Tread }
import ./wording { percent, trial_time, trial_verdict }
import ./workbench

// They have a slot of their own, so that damage to them can't cost her the rack or the tooth.
live saved = storage.slot("boards", Boards())

var is_board_open = false
var open_report: Report? = none

pub fn open_board() { @is_board_open = true }

pub fn keep(report: Report) {
  @saved.change(it => it.add(report))
  @open_report = report
}

// A report opens on top of the board, and closing it goes back there.
pub view Results() {
  if @is_board_open {
    <dialog.Dialog class="results" aria-label="Board" on.close={@is_board_open = false}>
      <Board/>
    </dialog.Dialog>
  }
  if @open_report is some(report) {
    <dialog.Dialog class="results" aria-label="Report" on.close={@open_report = none}>
      <TrialReport report={report}/>
    </dialog.Dialog>
  }
}

// It takes the focus, so that a stray Enter can only close what has just opened.
view Close(on.close) {
  <button class="icon ghost" aria-label="Close" autofocus on.click={on.close()}>
    <Icon name={icons.x}/>
  </button>
}

// A row of a table. `number` counts the places on a board, or the trail's stretches, from 0.
data Line { number: Int }
Line is fields.Fields

fn lines(count: Size) -> List<Line> { List.filled_by(count, number => Line { number }) }

fn plain_column(field: Str, label: Str) -> data_table.Column {
  data_table.column(field, label, sortable: false, has_data: false)
}

view Board() {
  live rows = @saved.value.rows(level_choice.chosen)
  live columns = [
    plain_column("place", "Place"), plain_column("tooth", "Tooth"),
    plain_column("result", "Result"),
  ]
  live table = data_table.table(lines(@rows.size), line => "{line.number}", @columns)

  <div class="heading">
    <h2>"Best teeth"</h2>
    <LevelChoice label="Throttle"/>
    <Close on.close={@is_board_open = false}/>
  </div>
  <data_table.Table
    table={@table}
    label="The best teeth at throttle {level_choice.chosen}"
    empty="No tooth has been tried at this throttle."
    cards={false}
    class="board"
  >
    view cell(line, field) {
      report = @rows.get(line.number) else return
      (place, name) = (line.number + 1, workbench.name_of(report.tooth))
      match field {
        "place" => "{place}"
        "tooth" => <span class="entrant"><Tread carved={report.tooth}/>{name}</span>
        else => <button
          class="row-link plain"
          aria-label="Report for number {place}, {name}: {trial_verdict(report)}"
          on.click={@open_report = report}
        >
          {trial_verdict(report)}<Icon name={icons.chevron_right}/>
        </button>
      }
    }
  </data_table.Table>
}

// When both dialogs close at once, the focus can't find its own way back.
fn fit(report: Report) {
  workbench.fit(report.tooth)
  if @is_board_open { Window.focus("open-board") }
  (@is_board_open, @open_report) = (false, none)
}

view TrialReport(report: Report) {
  live place = @saved.value.place_of(report.tooth, report.level)
  live leader = if @place == 1 { none } else { @saved.value.rows(report.level).first() }

  <div class="heading">
    <h2>"{workbench.name_of(report.tooth)} at throttle {report.level}"</h2>
    <button class="primary" on.click={fit(report)}>"Fit"</button>
    <Close on.close={@open_report = none}/>
  </div>
  <div class="summary">
    <div class="verdict">
      <Tread carved={report.tooth}/>
      <strong>
        {trial_verdict(report)}
        if report.outcome is :bogged(_) { ", after {trial_time(report.steps())}" }
      </strong>
      <p class="place">
        match @place {
          some(1) => "Leads the board"
          some(number) => "Number {number} on the board"
          none => "Missed the board"
        }
      </p>
    </div>
    <figure>
      <Fender spatter={report.spots.map(fender.splat_at)}/>
      <figcaption>"{report.spots.size.with_noun("grain", "grains")} on the fender"</figcaption>
    </figure>
  </div>
  <Stretches report={report} leader={@leader}/>
}

fn stretch_columns(leader: Report?) -> List<data_table.Column> {
  var columns: List<data_table.Column> = [
    plain_column("soil", "Stretch"),
    plain_column("time", "Time"),
    plain_column("spinning", "Spinning"),
    plain_column("packed", "Packed"),
  ]

  if leader is some(ahead) {
    columns.push(plain_column("gap", "Against {workbench.name_of(ahead.tooth)}"))
  }

  columns
}

view Stretches(report: Report, leader: Report?) {
  live columns = stretch_columns(leader)
  live table = data_table.table(lines(trail.stretches.size), line => "{line.number}", @columns)

  <data_table.Table
    table={@table}
    label="The stretches, in the order ridden"
    cards={false}
    class="stretches"
  >
    view cell(line, field) {
      if field == "soil" {
        soil = trail.stretches[line.number].soil
        <span class="soil {soil.name}">{soil_label(soil)}</span>
        if report.bogged_in() == line.number { " " <span class="badge danger">"Bogged"</span> }
      } else if report.splits.get(line.number) is some(split) {
        match field {
          "time" => "{trial_time(split.steps)}"
          "spinning" => <Share share={split.spinning()} kind="spinning"/>
          "packed" => if split.packed(report.tooth) is some(share) {
            <Share share={share} kind="packed"/>
          } else {
            "–"
          }
          else => if leader is some(ahead)
              and report.steps_lost_to(ahead, line.number) is some(steps) {
            <Gap steps={steps}/>
          }
        }
      }
    }
  </data_table.Table>
}

fn soil_label(soil: Soil) -> Text { soil.name[..1].upper_ascii() + soil.name[1..] }

view Share(share: F32, kind: Literal) {
  "{percent(share)}%"
  <div class="meter {kind}"><div style.width="{percent(share)}%"></div></div>
}

// The bar is full at this many steps.
const widest_gap = 3 * steps_per_second

view Gap(steps: Int) {
  time = trial_time(steps.abs())
  way: Literal = if steps > 0 { "lost" } else { "gained" }

  if time == trial_time(0) { {time} } else { <span class={way}>"{time} {way}"</span> }
  <div class="meter {way}">
    <div style.width="{min(steps.abs() * 100 / widest_gap, 100)}%"></div>
  </div>
}
