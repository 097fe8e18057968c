// The necklaces: still to come, on their way up, and spinning in the sky.
import unicode
import ../layout/garlands { Garland }
import ../layout/houses { House }
import ../layout/sky { Hoop }
import ../layout/strings { Slack }
import ../ledger
import ../motion
import ../rules/direction { isolated }
import ../rules/necklace { Necklace }
import ../spotlight
import ./beads { Beads }
import ./colors { hue }

pub view Necklaces(homes: [House], slack: Slack) {
  live hoops = sky.hoops(ledger.plan.necklaces.size, motion.pavement)

  <radialGradient id="glow">
    <stop offset="0.3" stop-color="#ffdf9e" stop-opacity="0.02"/>
    <stop offset="0.68" stop-color="#ffdf9e" stop-opacity="0.16"/>
    <stop offset="1" stop-color="#ffdf9e" stop-opacity="0"/>
  </radialGradient>
  for i, each in ledger.plan.necklaces key i {
    <g
      class="necklace"
      role="presentation"
      class.lifted={i < motion.lifted}
      class.dimmed={not spotlight.lights_necklace(i)}
      data-number={i + 1}
      on.click={spotlight.toggle(:necklace(i))}
    >
      <Place hoop={@hoops[i]} number={i + 1}/>
      if i < motion.lifted {
        <Spinning necklace={each} hoop={@hoops[i]}/>
      } else if i == motion.lifted and motion.is_rising {
        <Rising necklace={each} hoop={@hoops[i]} homes={homes} slack={slack}/>
      }
    </g>
  }
}

view Place(hoop: Hoop, number: Int) {
  <g transform="translate({hoop.center.svg()}) scale({hoop.radius / 100.0})">
    <circle class="glow" r="145" fill="url(#glow)"/>
    <circle class="outline" r="100" pathLength="48"/>
    <text class="numeral">"{number}"</text>
  </g>
}

view Spinning(necklace: Necklace, hoop: Hoop) {
  live garland = garlands.aloft(necklace, hoop)

  <g
    class="spinning"
    transform="rotate({motion.spin.to_degrees().to_fixed(2)} {hoop.center.svg()})"
  >
    <Jewels garland={@garland} turned={motion.spin}/>
  </g>
}

view Rising(necklace: Necklace, hoop: Hoop, homes: [House], slack: Slack) {
  live hanging = ledger.plan.strings[motion.lifted]
  live flight = garlands.rise(necklace, @hanging, homes, slack, hoop, motion.spin, motion.height)

  for strand in @flight.left_behind key strand.favor { <Beads strand={strand}/> }
  <Jewels garland={@flight.garland} turned={0.0}/>
}

// Each charm turns back by as much as its necklace has `turned`, so that its letters stay upright.
view Jewels(garland: Garland, turned: F64) {
  for strand in garland.strands key strand.favor { <Beads strand={strand}/> }
  for charm in garland.charms {
    <g
      class="charm tinted"
      style.--hue={hue(charm.neighbor)}
      transform="translate({charm.middle.svg()}) scale({charm.radius / 20.0})"
    >
      <circle r="19"/>
      <Letters text={ledger.charms[charm.neighbor]} turned={turned}/>
    </g>
  }
}

// Anything wider than two letters is set to a fixed width, so that it fits in any font.
view Letters(text: Str, turned: F64) {
  live is_tight = unicode.display_width(text) > 2

  <text
    class.tight={@is_tight}
    textLength={if @is_tight { some(28) } else { none }}
    lengthAdjust="spacingAndGlyphs"
    transform="rotate({(-turned).to_degrees().to_fixed(2)})"
  >
    {isolated(text)}
  </text>
}
