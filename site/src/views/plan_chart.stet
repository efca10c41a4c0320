// The plan's servers as a chart, and when to add them in words.
import ../rules/plan { Plan }
import ../words
import ./parts { percent_of }

// A longer number wouldn't fit above its bar on a phone, so the top of the chart has it instead.
const max_labeled = 999

pub view PlanChart(plan: Plan) {
  top = plan.months.map(month => month.servers).max() else 0

  <p id="plan-steps">{describe_steps(plan)}</p>
  <div id="plan-chart" role="group" aria-label="Servers in each month">
    if top > max_labeled { <small class="top">{words.servers(top)}</small> }
    for place, month in plan.months key place {
      <div
        class="month"
        role="img"
        aria-label="{month.month.label}, {words.servers(month.servers)}"
      >
        <div class="track">
          <span
            class="bar"
            class.added={plan.servers_to_add(place) > 0}
            style.height="{percent_of(month.servers, top)}%"
          >
            if top <= max_labeled { <b>{words.count(month.servers)}</b> }
          </span>
        </div>
        <small>{month.month.label.first_bytes(3)}</small>
      </div>
    }
  </div>
}

fn describe_steps(plan: Plan) -> Text {
  var added = List<Text>(), freed = List<Text>()
  for place, month in plan.months {
    to_add = plan.servers_to_add(place)
    step = "{words.count(to_add.abs())} in {month.month.label}"
    if to_add > 0 { added.push(step) }
    if to_add < 0 { freed.push(step) }
  }

  first = plan.months[0]
  var text = "Start {first.month.label} with {words.servers(first.servers)}."
  text += if added.is_empty() { " There are none to add." } else { " Add {words.list(added)}." }
  if not freed.is_empty() { text += " Give back {words.list(freed)}." }

  text
}
