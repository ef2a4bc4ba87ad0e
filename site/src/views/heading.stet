// The page's name, chalked in the band's alphabet.
import ../picture/chalk { at, stroke }
import ../picture/lettering { glyphs_of, row_path }
import ./poster { Marks }

pub view Heading() {
  <header>
    <h1>
      <svg
        viewBox="-14 -30 1220 178"
        role="img"
        aria-label="Uphill with the Band"
        stroke-linecap="round"
        stroke-linejoin="round"
      >
        <g transform="translate(0 10) skewY(-4)">
          <Marks
            marks={[stroke(row_path(glyphs_of("Uphill"), at(0.0, 0.0), 1.0), :yellow, width: 17.0)]}
          />
        </g>
        <Marks
          marks={[
            stroke(row_path(glyphs_of("with the Band"), at(536.0, 22.0), 0.6), :white, width: 10.0),
          ]}
        />
      </svg>
    </h1>
    <p>
      "Your words ride a steelband up any hill that you draw. They'll be spelled right by the top."
    </p>
  </header>
}
