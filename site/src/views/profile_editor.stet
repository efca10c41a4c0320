// Shapes a feed's day: by a pattern, by drawing it, or by typing each hour's rate.
import icons { Icon }
import widgets/toasts
import ../rules/profile { Pattern, Profile, shape_of }
import ../state
import ../stroke { Point, Stroke, chart_top }
import ../typed_count
import ../typing { PasteBox, Typing, leave_field }
import ../words
import ./parts { HourAxis, percent_of }

const rates_advice = "Give 24 whole numbers of up to 10 billion, one for each hour from midnight."

// A finger that sets off to scroll goes a few pixels before the browser takes it. That's less than
// an hour's width sideways, but it may cross from one hour into the next.
const most_hours_in_a_scroll = 2

pub view ProfileEditor(profile: Profile, on.edit: Profile) {
  live pattern: Pattern? = Pattern.all.first_where(choice => shape_of(choice) == profile.shape)

  <h3>"Messages through the day"</h3>
  <Sketch profile={profile} on.edit={on.edit(value)}/>
  <div class="tools">
    <select
      aria-label="Daily pattern"
      value={@pattern}
      on.change={
        if value is some(choice) { on.edit(Profile { ..profile, shape: shape_of(choice) }) }
      }
    >
      if @pattern is none { <option value="">"Its own pattern"</option> }
      for choice in Pattern.all { <option value={choice.name}>{choice.label}</option> }
    </select>
    <button
      class="icon"
      aria-label="An hour earlier"
      data-tip="An hour earlier"
      on.click={on.edit(profile.shifted(-1))}
    >
      <Icon name={icons.chevron_left}/>
    </button>
    <button
      class="icon"
      aria-label="An hour later"
      data-tip="An hour later"
      on.click={on.edit(profile.shifted(1))}
    >
      <Icon name={icons.chevron_right}/>
    </button>
  </div>
  <TypedRates profile={profile} on.edit={on.edit(value)}/>
}

// A stroke stays here until it's let go, so one that's interrupted changes nothing.
view Sketch(profile: Profile, on.edit: Profile) {
  var stroke: Stroke? = none
  var is_let_go = false
  live rates = (@stroke?.drawn_on(profile) else profile).rates()
  live top = chart_top(profile.peak)
  live is_surely_a_drawing =
    @is_let_go or (@stroke is some(drawn) and drawn.hours_touched() > most_hours_in_a_scroll)

  // A finger, unlike a mouse, leaves the cursor in its field. A drawing goes on the day that was
  // typed, but a scroll leaves the typing waiting.
  task apply_typing {
    run while @is_surely_a_drawing
    restart on @stroke, @is_let_go

    leave_field()
  }

  // This is a task since a handler would keep the `profile` that it began with, from before the
  // typing took effect.
  task finish {
    run while @is_let_go

    await next_draw()
    @is_let_go = false
    if @stroke.take() is some(drawn) { on.edit(drawn.drawn_on(profile)) }
  }

  <div>
    <small class="sketch-hint">
      if @stroke is some(drawn) {
        "{words.count(@rates[drawn.last.hour])} messages at {words.clock(drawn.last.hour)}"
      } else {
        "Drag to redraw. ▾ is the cluster's busiest hour."
      }
    </small>
    <div
      class="sketch"
      role="img"
      aria-label="Messages in each hour"
      on.pointerdown={if event.button == 0 { @stroke = Stroke(point_of(event)) }}
      on.pointermove={if edit @stroke is some(drawn) { drawn.move_to(point_of(event)) }}
      on.pointerup={@is_let_go = @stroke is not none}
      on.pointercancel={@stroke = none}
    >
      for hour, rate in @rates key hour {
        <span
          class.busiest={hour == state.figures.demand.busiest_hour}
          style.height="{percent_of(rate, @top)}%"
        ></span>
      }
    </div>
    <HourAxis/>
  </div>
}

fn point_of(event: PointerEvent) -> Point {
  Point {
    hour: (event.x / event.width * 24.0).floor().to_int_clamped(0, 23),
    percent: (100.0 - event.y / event.height * 100.0).round().to_int_clamped(0, 100),
  }
}

view TypedRates(profile: Profile, on.edit: Profile) {
  var typing = Typing()
  live saved = profile.rates().map(rate => words.count(rate)).join("  ")

  fn enter(text: Str) {
    rates = typed_count.parse_rates(text) else {
      // They stay in the box, since they're a lot to type again.
      @typing.turn_down()

      // The click that left the field may also close the editor, and hide what's written under it.
      return toasts.show("The hourly rates weren't changed. {rates_advice}", kind: :warning)
    }

    @typing.clear()
    on.edit(Profile.of(rates))
  }

  <details>
    <summary>"Type or paste each hour's rate"</summary>
    <PasteBox
      class="rates"
      typing={edit @typing}
      saved={@saved}
      aria-label="Hourly rates from midnight"
      on.enter={enter(value)}
    />
    // It's always there, since appearing would move a button out from under the pointer.
    <small class={if @typing.is_turned_down { "danger" } else { "muted" }}>
      {rates_advice}
    </small>
  </details>
}
