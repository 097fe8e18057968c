// The picture, with its controls above it and its caption below.
import icons { Icon }
import extra/zoomable { Zoomable }
import ../ledger
import ../motion
import ../picture/picture { Picture }
import ../rules/figures
import ../spotlight
import ../words
import ./period_picker { PeriodPicker }

pub view Theater() {
  <section class="theater" aria-label="The street">
    <PeriodPicker/>
    <Controls/>
    <Zoomable label="Picture of the street"><Picture/></Zoomable>
    <p class="caption" role="status">{caption()}</p>
    <p class="key">
      if spotlight.subject == :everyone {
        "A bead is one favor, in its helper’s color, pointing at whoever they helped. "
        "Pick a house or a necklace to follow it."
      } else {
        <button class="link" on.click={spotlight.clear()}>"Show everyone"</button>
      }
    </p>
  </section>
}

view Controls() {
  live total = ledger.plan.necklaces.size
  live are_all_up = @total > 0 and motion.goal == @total

  <div class="controls">
    <button
      class="primary"
      disabled={@total == 0}
      on.click={motion.lift(if @are_all_up { 0 } else { @total })}
    >
      if @are_all_up {
        <Icon name={icons.arrow_down}/>"Hang them back"
      } else {
        <Icon name={icons.sparkles}/>"Lift the necklaces"
      }
    </button>
    <div class="steps">
      // A browser cuts a slider's value down to its old maximum, so a new total gets a new slider.
      <input
        type="range"
        aria-label="Necklaces to lift"
        key={@total}
        min="0"
        max={@total}
        disabled={@total == 0}
        value={motion.goal}
        on.input={motion.lift(value)}
      />
      <span class="count">"{motion.lifted} of {@total}"</span>
    </div>
    <label>
      <input
        type="checkbox"
        role="switch"
        checked={motion.is_curled}
        on.change={motion.set_curled(checked)}
      />
      "Curl the street"
    </label>
    <label>
      <input
        type="checkbox"
        role="switch"
        checked={motion.is_spinning}
        on.change={motion.set_spinning(checked)}
      />
      "Spin"
    </label>
  </div>
}

fn caption() -> Text {
  match spotlight.subject {
    :neighbor(who) =>
      words.portrait(ledger.street.name(who), figures.standing(ledger.plan, motion.lifted, who))
    :necklace(index) => words.story(ledger.plan.necklaces[index], ledger.street)
    :everyone if motion.is_rising =>
      words.story(ledger.plan.necklaces[motion.lifted], ledger.street)
    :everyone if ledger.period != :all_time and ledger.plan.strings[0].is_empty() =>
      "No favors hang {words.place(ledger.period)}."
    :everyone => words.summary(ledger.plan, motion.lifted)
  }
}
