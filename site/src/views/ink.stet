// The views that put ink on the paper. They use attributes and no CSS, so a saved painting keeps
// its look.
import ../art/drawings { drawing }
import ../art/paint { Layer, Pigment }
import ../art/strokes
import ../rules/things { Mark, Stroke, Thing, marks }

// The page draws this once, and every wash refers to it.
pub view Bleeding() {
  <filter id="bleed" x="-25%" y="-40%" width="150%" height="180%">
    <feTurbulence type="fractalNoise" baseFrequency="0.07" numOctaves="3" result="grain"/>
    <feDisplacementMap
      in="SourceGraphic"
      in2="grain"
      scale="6"
      xChannelSelector="R"
      yChannelSelector="G"
      result="ragged"
    />
    <feColorMatrix in="grain" values="0 0 0 0 0  0 0 0 0 0  0 0 0 0 0  0 0 0 0.9 0.45"/>
    <feComposite in="ragged" operator="in"/>
  </filter>
}

pub view Layers(layers: [Layer], is_colored: Bool = true) {
  for i, layer in layers key i {
    <path
      d={layer.outline}
      fill={if is_colored { layer.pigment.color } else { layer.pigment.gray }}
      fill-opacity={layer.opacity}
      filter={if layer.is_wash { "url(#bleed)" }}
    />
  }
}

pub view Brushstroke(stroke: Stroke) {
  <path
    class="stroke"
    data-stroke={stroke.name}
    d={strokes.outline(stroke)}
    fill={Pigment.ink.color}
  />
}

// A stroke by itself, for a card or a line of text.
pub view Glyph(stroke: Stroke) {
  <svg class="lone-stroke" viewBox="-50 -50 100 100" aria-hidden="true">
    <Brushstroke stroke={stroke}/>
  </svg>
}

fn placement(mark: Mark) -> Text {
  "translate({mark.x} {mark.y}) scale({F64(mark.percent) / 100.0})"
}

pub view Portrait(thing: Thing, is_colored: Bool = true) {
  <Layers layers={drawing(thing)} is_colored={is_colored}/>
  for mark in marks(thing) key mark.stroke {
    <g transform={placement(mark)}><Brushstroke stroke={mark.stroke}/></g>
  }
}
