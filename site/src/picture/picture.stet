// The whole scene, from the back to the front. To a screen reader it's one image, so whatever a
// click does here can also be done from the list of necklaces or the table of neighbors.
import ../layout/ground { Ground }
import ../layout/houses { House }
import ../layout/spreading
import ../layout/strings { Slack }
import ../ledger
import ../motion
import ../rules/favor { Favor, Neighbor }
import ../spotlight
import ./beads { Beads, Glass, Trail }
import ./facade { Facade, Nameplate }
import ./necklaces { Necklaces }
import ./scenery

pub view Picture() {
  live stage = motion.pavement.stage
  live homes = houses.arrange(ledger.nameplates, motion.pavement)

  // This goes by all of the period's beads, so that no string jumps as the street lifts or curls.
  live straight_row = houses.arrange(ledger.nameplates, Ground { stage: @stage, curl: 0.0 })
  live slack = spreading.spread(ledger.plan.strings[0], @straight_row)

  <svg
    id="picture"
    viewBox="0 0 {@stage.width} {@stage.height}"
    role="img"
    aria-label="Houses with strings of beads between their balconies, and necklaces in the sky"
  >
    <defs>
      for house in @homes { <Glass neighbor={house.neighbor}/> }
    </defs>
    <g role="presentation" on.click={spotlight.clear()}>
      <scenery.Sky stage={@stage} curl={motion.pavement.curl}/>
    </g>
    for house in @homes {
      <Facade
        house={house}
        is_lit={spotlight.lights_house(house.neighbor)}
        on.click={spotlight.toggle(:neighbor(house.neighbor))}
      />
    }
    if @homes.is_empty() { <VacantHouses/> }
    <scenery.Pavement pavement={motion.pavement}/>
    for label in houses.labels(@homes, motion.pavement) { <Nameplate label={label}/> }
    <Strings homes={@homes} slack={@slack}/>
    if spotlight.subject is :necklace(index) and index < motion.lifted {
      <Trail round={ledger.plan.necklaces[index].round} homes={@homes} slack={@slack}/>
    }
    <Necklaces homes={@homes} slack={@slack}/>
  </svg>
}

// A street where nobody lives yet has a few houses with their lights off.
view VacantHouses() {
  live nameless = Map.of([0, 1, 2, 3, 4], number => (Neighbor(number), Text("")))

  <g pointer-events="none">
    for house in houses.arrange(@nameless, motion.pavement) {
      <Facade house={house} is_lit={false}/>
    }
  </g>
}

view Strings(homes: [House], slack: Slack) {
  // A necklace that's on its way up draws the strings that it's leaving.
  live in_flight: List<Favor> = if motion.is_rising {
    ledger.plan.necklaces[motion.lifted].round
  } else {
    []
  }

  live at_rest = ledger.plan.strings[motion.lifted].filter(each => not @in_flight.has(each))

  <g class="strings">
    for strand in strings.hang(@at_rest, homes, slack) key strand.favor {
      <Beads strand={strand} class.dimmed={not spotlight.lights_string(strand.favor)}/>
    }
  </g>
}
