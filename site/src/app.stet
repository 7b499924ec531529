import ./rules/things { Stroke }
import ./views/ink { Glyph }

view Page() {
  <main>
    for stroke in Stroke.all { <Glyph stroke={stroke}/> }
  </main>
}
