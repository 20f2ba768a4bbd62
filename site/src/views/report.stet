// The cost, the tool sequence, and the radius changes that would shorten it.
import browser
import widgets/toasts
import ../planning/advice { Suggestion }
import ../planning/blame { rounded }
import ../state/editor
import ../state/results
import ./colors { step_color }
import ./late_presses { RowButton }
import ./wording { area_text, changes_text, gain_text, saving_text, spots_text, time_text }

fn cost_text(seconds: Int) -> Text { "${editor.current.cost(seconds)}" }

pub view Verdict() {
  live found = results.planned.estimate

  <div class="verdict">
    if @found.steps.last() is some(last) {
      <p class="price">
        <strong>{cost_text(@found.seconds())}</strong>" for {time_text(@found.seconds())}"
        if not results.planned.is_finished() {
          ", " <b class="danger">"unfinished"</b>
        }
      </p>
      if not results.forcing_spots.is_empty() {
        share = (100.0 * F64(last.seconds) / F64(@found.seconds())).to_fixed(0)
        <p class="finding forced">
          <strong>
            "The {last.access.cutter.name()} cutter is forced by {spots_text(results.forcing_spots)}."
          </strong>
          " It takes {share}% of the time to clear {area_text(last.area)}."
        </p>
      }
      if not @found.unfinished().is_empty() {
        <p class="finding out-of-reach">
          <strong>"No cutter reaches {area_text(results.missed.area())}."</strong>
          " See {spots_text(results.missed_spots)}."
        </p>
      } else if not results.missed.is_empty() {
        <p class="finding">
          "{area_text(results.missed.area()).replace("under", "Under")} stays, within the allowance."
        </p>
      } else if @found.steps.size == 1 {
        <p class="finding">"One cutter clears the whole pocket."</p>
      }
    } else {
      <p class="finding out-of-reach">
        "No cutter on hand both reaches the floor and fits the pocket."
      </p>
    }
    if results.planned.has_withheld() {
      <p class="finding out-of-reach">
        "A pass came too near a wall and was withheld. Its metal stays red."
      </p>
    }
  </div>
}

pub view Sequence() {
  live found = results.planned.estimate

  if not @found.steps.is_empty() { <h2>"Tool sequence"</h2> }
  <ol class="sequence">
    for i, step in @found.steps key i {
      <li>
        <strong>{step.access.cutter.name()}</strong>
        <small>"{area_text(step.area)}, {step.layers.with_noun("layer", "layers")}"</small>
        <span>{time_text(step.seconds)}</span>
        <div
          class="time-bar"
          style.width="{100.0 * F64(step.seconds) / F64(@found.seconds())}%"
          style.background-color={step_color(i, @found.steps.size)}
        ></div>
      </li>
    }
  </ol>
}

pub view Suggestions() {
  <h2>"Ask the designer"</h2>
  if results.suggestions.is_empty() { <p class="muted">"There's no radius change to suggest."</p> }

  // A row's button is never handed on to another change, so a press that's under way can't be.
  <ul id="suggestions" class="suggestions" tabindex="-1">
    for i, idea in results.suggestions key changes_text(idea.changes) {
      <Idea idea={idea} number={i + 1}/>
    }
  </ul>
}

view Idea(idea: Suggestion, number: Int) {
  now = results.planned.estimate

  <li>
    <div>
      <strong>"Round {changes_text(idea.changes)}"</strong>
      <small>{gain_text(idea)}</small>
    </div>
    <div class="offer">
      <span>{cost_text(idea.outcome.seconds)}</span>

      // The price at the top follows a drag, and is gone while no cutter fits.
      if not now.steps.is_empty() {
        <div>
          {saving_text(
            editor.current.cost(now.seconds()),
            editor.current.cost(idea.outcome.seconds),
          )}
        </div>
      }
      if idea.outcome.unfinished_patches > 0 { <b class="danger">"unfinished"</b> }
    </div>

    // A press would otherwise enter what's been typed, and move the rows before it was let go.
    <RowButton
      class="small"
      aria-label="Apply suggestion {number}"
      on.mousedown.prevent={}
      on.click={apply(changes_text(idea.changes))}
    >
      "Apply"
    </RowButton>
  </li>
}

// Moving the focus enters what's been typed, which may withdraw the offer, or give it another row,
// price or starting radius. So it's found again by its words, such as "C to R3". They say all that
// it would change, which is what the person agreed to, and nothing else.
action apply(offer: Text) {
  queue if running

  document.element("ul#suggestions").focus(prevent_scroll: true)
  await next_draw()
  if results.suggestions.first_where(idea => changes_text(idea.changes) == offer) is some(idea) {
    editor.reshape(rounded(editor.current.pocket, idea.changes))
  } else {
    toasts.show("“Round {offer}” is no longer suggested, so it wasn't applied.")
  }
}
