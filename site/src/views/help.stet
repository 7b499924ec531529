import icons { Icon }
import widgets/dialog { Dialog }
import widgets/shortcuts
import ../keys
import ../rules/puzzle { Role }
import ../rules/things { Thing }
import ./ink { Brushstroke, Portrait }
import ./walker { Likeness }

pub view Help(on.close) {
  <Dialog class="help light" aria-label="How to play" on.close={on.close()}>
    <header>
      <h2>"How to play"</h2>
      <button class="ghost icon" aria-label="Close" on.click={on.close()}>
        <Icon name={icons.x}/>
      </button>
    </header>
    <svg
      class="meanings"
      viewBox="0 -55 540 105"
      role="img"
      aria-label="The same arch in a bridge, a cat and a tortoise"
    >
      <g transform="translate(50 0)"><Brushstroke stroke={:arch}/></g>
      for i, thing in [Thing.bridge, Thing.cat, Thing.tortoise] key thing {
        <g transform="translate({190 + 142 * i} 0)"><Portrait thing={thing}/></g>
      }
    </svg>
    <p>"Line up a few gestures that will lead the traveler to the place in their sketch."</p>
    <ul>
      <li>
        "For each gesture, they walk to the "
        <b>"nearest thing in sight"</b>
        " that has that stroke in it. Only the bold black strokes count, and some things have two."
      </li>
      <li><b>"Clumps of trees block the view."</b> " Nothing else does."</li>
      <li>
        "They never pick the thing that they're standing at, so the same gesture twice leads on to another."
      </li>
      <li>"If nothing in sight matches, they shrug, and the gesture is spent."</li>
    </ul>
    <p>
      "Try as often as you like. After a walk, point at a line of its story to see what they saw."
    </p>
    <p>
      "After a wrong turn, a passing neighbor can help. "
      <b>"Hint"</b>
      " lays out the next gesture. "
      <b>"One fewer"</b>
      " gives less away: each press crosses out a card that you can do without, until the rest just fill the row. A crossed-out card can't be used, even if you start over."
    </p>
    <h3>"Two travelers"</h3>
    <div class="pair">
      for role in Role.all { <Likeness role={role}/> }
      <p>
        "The switch by the village's number opens its second puzzle. The traveler, in the hat, has a friend with a bundle, who begins beside one of the things and wants another place."
      </p>
    </div>
    <ul>
      <li>
        <b>"Both follow every gesture,"</b>
        " each from their own place. One may shrug while the other walks."
      </li>
      <li>"Neither blocks the other's view, and both may pick the same thing."</li>
      <li>"After the last gesture, each has to be at the place in their own sketch."</li>
      <li>"Each of the two puzzles keeps its own painting and its own unfinished work."</li>
    </ul>
    <shortcuts.Sheet class="keys" commands={keys.commands}/>
  </Dialog>
}
