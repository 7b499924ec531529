import browser
import ./game

// Downloads the painting just as it's shown, as an SVG file.
pub fn save_painting() {
  markup = XMLSerializer().serialize_to_string(document.element("svg#painting"))
  name = "village-{game.id.village}{if game.id.party == :two { "-two" } else { "" }}.svg"
  Files.download(Files.from_bytes(name, "image/svg+xml", markup.bytes))
}
