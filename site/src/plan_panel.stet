// The panel for the call's plan: its lifts, their totals, and whatever it has to leave aboard.
import fields { Fields }
import extra/data_table
import ./field { NumberField }
import ./heel { Heel }
import ./lift_panel { consequence }
import ./plan { Plan, Row, most_lifts }
import ./planning
import ./reading { headline_for }
import ./saved
import ./ship { Ship }
import ./state
import ./words { kilograms }

pub view PlanPanel() {
  <section class="panel plan" aria-label="The plan">
    <h2>"The plan for this call"</h2>
    <PlanControls/>
    if planning.plan is some(plan) {
      <Outcome plan={plan} ship={state.job.ship}/>
    } else {
      <p class="hint waiting" aria-busy="true">"Working out the plan…"</p>
    }
  </section>
}

// They're apart from the plan itself, since they alone here may change what's saved.
pub view PlanControls() {
  <div class="plan-controls">
    <NumberField
      label="Load per boat"
      unit="kg"
      number={state.situation.boat_kg}
      on.change={saved.change(it => it.boat_kg = value)}
    />
    <button
      disabled={planning.plan is some(plan) and plan.rows.is_empty()}
      on.click={state.set_up_the_next_lift()}
    >
      "Set up the next lift"
    </button>
  </div>
}

view Outcome(plan: Plan, ship: Ship) {
  is_filled = plan.left.all(left => left.kg == 0)

  if is_filled and plan.rows.is_empty() {
    <p class="ending">"There's nothing to go ashore."</p>
    <p class="hint">"To plan a call, give a lot a weight to go ashore, under Cargo."</p>
    return
  }

  <dl class="totals">
    <div><dt>"Lifts"</dt><dd>"{plan.rows.size}"</dd></div>
    <div><dt>"Landed"</dt><dd>{kilograms(plan.landed_kg())}</dd></div>
    <div><dt>"Pumped"</dt><dd>{kilograms(plan.pumped_kg())}</dd></div>
  </dl>
  if is_filled {
    <p class="ending">"The plan fills the order."</p>
  } else {
    <Leftovers plan={plan} ship={ship}/>
  }

  over = plan.lifts_over()

  if over > 0 {
    <p class="overload">"{over.with_noun("lift is", "lifts are")} over the load per boat."</p>
  }
  if not plan.rows.is_empty() { <Lifts rows={plan.rows} ship={ship}/> }
}

view Leftovers(plan: Plan, ship: Ship) {
  <p class="ending">
    if plan.rows.size == most_lifts {
      "The plan stops at {most_lifts} lifts."
    } else {
      "The plan stops, since no next lift can be made."
    }
  </p>
  <ul class="leftovers">
    for i, left in plan.left key i {
      if left.kg == 0 { continue }
      <li>
        <b>"{kilograms(left.kg)} of {ship.lots[i].name} is left."</b>
        if left.obstacle is some(found) {
          " On its next lift, without further pumping, {consequence(found)}."
        }
      </li>
    }
  </ul>
}

data Line is Fields {
  number: Int,
  pumping: Text,
  load: Text,
  over_kg: Int,
  at_full_reach: Text,
  once_landed: Text,
}

const headings = [
  ("load", "Lift"),
  ("at_full_reach", "At full reach"),
  ("once_landed", "Once landed"),
]

view Lifts(rows: List<Row>, ship: Ship) {
  live columns = headings.map(
    ((field, label)) => data_table.column(field, label, sortable: false, cell_class: "wrap")
  )
  live lines = List.filled_by(rows.size, i => line_for(i + 1, rows[i], ship))
  live one_page = data_table.Query { page_size: most_lifts }
  live table = data_table.table(@lines, line => "{line.number}", @columns, @one_page)

  <data_table.Table table={@table} label="Planned lifts" class="in-pane">
    view cell(line, field) {
      <span class="entry">"{@table.cell_text(line, field)}"</span>
      if field == "load" and line.over_kg > 0 {
        <span class="overload">"{kilograms(line.over_kg)} over the load per boat."</span>
      }
      if field == "load" and not line.pumping.is_empty() {
        <span class="pumping">{line.pumping}</span>
      }
    }
  </data_table.Table>
}

fn line_for(number: Int, row: Row, ship: Ship) -> Line {
  (lift, tanks) = (row.lift, ship.tanks)
  Line {
    number,
    pumping: match lift.pumping {
      some(first) =>
        "First pump {kilograms(first.kg)} from {tanks[first.from].name} to {tanks[first.to].name}."
      none => ""
    },
    load: "Lift {number}: {kilograms(lift.kg)} of {ship.lots[lift.lot].name}",
    over_kg: row.over_kg,
    at_full_reach: lean(row.at_full_reach),
    once_landed: lean(row.once_landed),
  }
}

fn lean(rest: Heel) -> Text {
  match headline_for(rest) {
    :angle(figure, side) => "{figure} {side}"
    :warning(peril) => peril.title
  }
}
