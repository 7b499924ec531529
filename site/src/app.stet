import ./rules/things { Stroke, Thing }
import ./views/ink { Bleeding, Glyph, Portrait }

view Page() {
  <main>
    <svg width="0" height="0" aria-hidden="true"><Bleeding/></svg>
    for thing in Thing.all {
      <svg
        class="landmark"
        width="205"
        viewBox="-70 -65 140 120"
        role="img"
        aria-label={thing.label}
      >
        <Portrait thing={thing}/>
      </svg>
    }
    for stroke in Stroke.all { <Glyph stroke={stroke}/> }
  </main>
}
