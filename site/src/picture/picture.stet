// The whole scene, from the back to the front.
import ../layout/houses
import ../layout/strings
import ../ledger
import ../motion
import ./beads { Beads, Glass }
import ./facade { Facade, Nameplate }
import ./scenery

pub view Picture() {
  live stage = motion.pavement.stage
  live homes = houses.arrange(ledger.street.names, motion.pavement)

  <svg id="picture" viewBox="0 0 {@stage.width} {@stage.height}" role="img" aria-label="The street">
    <scenery.Sky stage={@stage} curl={motion.pavement.curl}/>
    for house in @homes { <Facade house={house}/> }
    <scenery.Pavement pavement={motion.pavement}/>
    for house in @homes { <Glass neighbor={house.neighbor}/> }
    <g class="strings">
      for strand in strings.hang(ledger.street.favors, @homes) key strand.favor {
        <Beads strand={strand}/>
      }
    </g>
    for label in houses.labels(@homes, motion.pavement) { <Nameplate label={label}/> }
  </svg>
}
