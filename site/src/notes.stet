// Ida's card. Each line has a stain in it, and pressing that jogs Len's memory.
import widgets/menus

data Line { before: Text, after: Text, key topic: Text, memory: Text }

const lines: List<Line> = [
  Line {
    before: "500 strong flour, 3",
    after: "water, blood warm",
    topic: "the water",
    memory: "She filled the blue jug a little past the 350 line. It stuck to everything, that dough.",
  },
  Line {
    before: "Salt",
    after: "(level, Len, not heaped)",
    topic: "the salt",
    memory: "Two teaspoons. I weighed one after she’d gone, for something to do. Five grams.",
  },
  Line {
    before: "Yeast, only",
    after: "— never mind the packet",
    topic: "the yeast",
    memory: "The packets are seven grams. There was always about half of one in the door of the fridge, with a peg on it.",
  },
  Line {
    before: "Mix till smooth. Cup of tea. Then",
    after: "",
    topic: "what follows the tea",
    memory: "She’d pull one side up and lay it over, like making a bed. Round and round, until it fought back.",
  },
  Line {
    before: "Leave it till",
    after: "however long!!",
    topic: "the first rise",
    memory: "There are two marks on her bowl, one twice as high as the other. In winter we’d not eat until supper. I never saw her look at the clock.",
  },
  Line {
    before: "Shape tight. Ready when",
    after: "",
    topic: "the second rise",
    memory: "She’d leave it again, and then poke it with a floury finger and watch the dent. She did the same to me on Sundays.",
  },
  Line {
    before: "230°, 25 min with",
    after: "then till conker",
    topic: "the oven",
    memory: "She baked it in the big red casserole. Partway through there’d be a clang, and a great cloud of steam.",
  },
  Line {
    before: "And DO NOT let Len",
    after: "",
    topic: "the last line",
    memory: "Cut it while it’s warm. I know what that one says. I’ve had my knuckles rapped often enough.",
  },
]

pub view Notes() {
  <figure>
    <div class="paper">
      <TeaRings/>
      <h2>"Saturday loaf"</h2>
      <ol>
        for at, line in lines {
          <li>
            <span class="margin">{at + 1}</span>
            <div class="words">
              "{line.before} " <Stain line={line} is_flipped={at % 3 == 1}/> " {line.after}"
            </div>
          </li>
        }
      </ol>
    </div>
    <figcaption>"Ida’s card. Press a stain to ask Len what he remembers."</figcaption>
  </figure>
}

view Stain(line: Line, is_flipped: Bool) {
  <menus.Popover
    class="plain stain"
    aria-label="Ask Len about {line.topic}"
    popup_label="Len remembers"
  >
    view label() {
      <svg viewBox="0 0 80 34" class.flipped={is_flipped} aria-hidden="true">
        <path class="run-ink" d="M12 22q4-14 7-2t7-3 7 1 8-4 7 3 8-2 9 2"/>
        <path
          class="blot"
          d="M4 16C2 6 14 2 25 5S44 0 57 3s22 6 19 16-12 12-24 10-18 5-30 2S5 25 4 16z"
        />
        <circle class="blot" cx="77" cy="30" r="2"/>
      </svg>
    }
    <p class="jogged">"“{line.memory}”"</p>
  </menus.Popover>
}

view TeaRings() {
  <svg class="rings" viewBox="0 0 160 150" aria-hidden="true">
    <circle cx="84" cy="72" r="56" stroke-width="6" stroke-dasharray="190 14 70 30"/>
    <circle cx="84" cy="72" r="59" stroke-width="1.5"/>
    <circle cx="66" cy="84" r="56" stroke-width="3" stroke-dasharray="120 80"/>
  </svg>
}
