// The necklaces in words, in the order in which they're lifted.
import ../ledger
import ../motion
import ../rules/direction { isolated }
import ../rules/necklace { Necklace }
import ../spotlight
import ../words
import ./name_tag { NameTag }

pub view NecklaceList() {
  <section class="panel">
    <header><h2>"Necklaces"</h2><span class="muted">"Shortest loops first"</span></header>
    if ledger.plan.necklaces.is_empty() {
      <p class="muted">
        "None yet. One forms when help finds its way back: you help a neighbor, who helps another, who helps you."
      </p>
    } else {
      <ol class="necklace-list">
        for i, each in ledger.plan.necklaces key i { <li><Entry index={i} necklace={each}/></li> }
      </ol>
    }
  </section>
}

view Entry(index: Size, necklace: Necklace) {
  live is_up = index < motion.lifted
  live is_picked = spotlight.subject == :necklace(index)

  <button
    class="plain"
    class.up={@is_up}
    aria-pressed={@is_picked}
    on.click={
      if @is_picked { spotlight.clear() } else { spotlight.bring_into_view(:necklace(index)) }
    }
  >
    <span class="order">"{index + 1}"</span>
    <span class="members">
      for favor in necklace.round key favor.helper {
        <span>
          <NameTag neighbor={favor.helper} name={ledger.street.name(favor.helper)}/>
          <span class="muted">" → "</span>
        </span>
      }
      <bdi class="muted">{isolated(ledger.street.name(necklace.round[0].helper))}</bdi>
    </span>
    <small>
      "{necklace.beads.size} beads, {words.times(necklace.laps)} around"
      if @is_up { " · lifted" }
    </small>
  </button>
}
