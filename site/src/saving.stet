import browser
import ./game

// Downloads the painting just as it's shown, as an SVG file.
pub fn save_painting() {
  markup = XMLSerializer().serialize_to_string(document.element("svg#painting"))
  Files.download(Files.from_bytes("village-{game.number}.svg", "image/svg+xml", markup.bytes))
}
