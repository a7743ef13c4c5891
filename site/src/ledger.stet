// The table of weights and moments that everything else is worked out from.
import fields { Fields }
import extra/data_table
import ./loading { Loading, Weight }
import ./section { metres }
import ./state
import ./timeline { Step, step_at }
import ./words { fixed }

data Line is Fields {
  position: Int,
  name: Text,
  kg: Text,
  height: Text,
  offset: Text,
  moment_up: Text,
  moment_across: Text,
  slosh: Text,
}

const headings = [
  ("kg", "Weight, kg"),
  ("height", "Height, m"),
  ("offset", "Off centre, m"),
  ("moment_up", "Moment up, t·m"),
  ("moment_across", "Moment across, t·m"),
  ("slosh", "Free surface, t·m"),
]

pub view Ledger() {
  live columns = [data_table.column("name", "Item", sortable: false)] + headings.map(
    ((field, label)) => data_table.column(field, label, sortable: false, numeric: true)
  )
  live rows = lines(state.job.weights(state.lift_kg, state.place), state.loading)
  live one_page = data_table.Query { page_size: @rows.size }
  live table = data_table.table(@rows, line => "{line.position}", @columns, @one_page)

  <section class="chapter ledger">
    <hgroup>
      <h2>"The working"</h2>
      <p>
        "Step through the lift. The moments change, but the total weight doesn't until the boat has the load."
      </p>
    </hgroup>
    <div class="segmented" role="group" aria-label="Step of the lift">
      for step in Step.all {
        <button
          aria-label="{step.title}, in the table"
          aria-pressed={step == step_at(state.progress)}
          on.click={state.jump_to(step.progress)}
        >
          {step.title}
        </button>
      }
    </div>
    <div class="panel sheet">
      <data_table.Table table={@table} label="Weights and moments" cards={false} class="pin-first"/>
      if state.rest is not :sinks { <Formula/> }
    </div>
  </section>
}

view Formula() {
  hydrostatics = state.hydrostatics
  height_of_g = hydrostatics.gravity.y - hydrostatics.slosh

  <p class="formula">
    "GM = KB + BM − KG − free surface = {fixed(hydrostatics.kb(), 3)} + {fixed(hydrostatics.bm(), 3)} − {fixed(height_of_g, 3)} − {fixed(hydrostatics.slosh, 3)} = "
    <b>"{fixed(hydrostatics.gm(), 3)} m"</b>
  </p>
  <p class="hint">
    "K is the keel. KB is half the draught, and BM is beam² ÷ (12 × draught). KG and the loss to free surface are their total moments ÷ the total weight."
  </p>
}

// A line for each weight, and a last one for the whole ship.
fn lines(weights: [Weight], total: Loading) -> List<Line> {
  var rows = List<Line>()
  for weight in weights {
    rows.push(line_for(rows.size, weight.name, loading.add_up([weight])))
  }

  rows.push(line_for(rows.size, "Total", total))
  rows
}

fn line_for(position: Int, name: Str, sums: Loading) -> Line {
  Line {
    position,
    name,
    kg: sums.kg.with_commas(),
    height: lever(sums.moment_up, sums.kg),
    offset: lever(sums.moment_across, sums.kg),
    moment_up: tonne_metres(sums.moment_up),
    moment_across: tonne_metres(sums.moment_across),
    slosh: if sums.slosh == 0 { "—" } else { tonne_metres(sums.slosh) },
  }
}

fn lever(moment: Int, kg: Int) -> Text {
  if kg == 0 { "—" } else { fixed(metres(moment) / F64(kg), 2) }
}

fn tonne_metres(moment: Int) -> Text { fixed(metres(moment) / 1000.0, 1) }
