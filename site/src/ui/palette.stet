// The sketching tools, and which one is in hand.
import icons { Icon }
import widgets/shortcuts { Keys }
import ../drawing/tools { Tool }

pub data Choice { tool: Tool, label: Text, keys: Keys = "" }

pub const groups: List<List<Choice>> = [
  [
    Choice { tool: :bond, label: "Bond", keys: "b" },
    Choice { tool: :ring(:benzene), label: "Benzene ring", keys: "r" },
    Choice { tool: :ring(:hexagon), label: "Six-membered ring", keys: "6" },
    Choice { tool: :ring(:pentagon), label: "Five-membered ring", keys: "5" },
  ],
  [
    Choice { tool: :element(:carbon), label: "Carbon", keys: "c" },
    Choice { tool: :element(:nitrogen), label: "Nitrogen", keys: "n" },
    Choice { tool: :element(:oxygen), label: "Oxygen", keys: "o" },
    Choice { tool: :element(:sulfur), label: "Sulfur", keys: "s" },
    Choice { tool: :element(:phosphorus), label: "Phosphorus", keys: "p" },
    Choice { tool: :element(:fluorine), label: "Fluorine", keys: "f" },
    Choice { tool: :element(:chlorine), label: "Chlorine", keys: "l" },
    Choice { tool: :element(:bromine), label: "Bromine" },
    Choice { tool: :element(:iodine), label: "Iodine", keys: "i" },
    Choice { tool: :element(:sodium), label: "Sodium" },
    Choice { tool: :element(:potassium), label: "Potassium", keys: "k" },
  ],
  [
    Choice { tool: :charge(1), label: "Positive charge" },
    Choice { tool: :charge(-1), label: "Negative charge" },
  ],
  [
    Choice { tool: :move, label: "Move", keys: "m" },
    Choice { tool: :erase, label: "Erase", keys: "e" },
  ],
]

pub var tool = Tool.ring(:benzene)

pub fn take_up(chosen: Tool) { @tool = chosen }

pub table instructions(tool: Tool) -> Str {
  :bond       => "Click or drag from an atom to add a bond. Click a bond to make it double or triple."
  :ring(_)    => "Click the paper for a ring, a bond to fuse one to it, or an atom to attach one."
  :element(_) => "Click an atom to change it, or drag from one to add this. Hydrogens are filled in."
  :charge(_)  => "Click an atom to charge it, and again to take the charge off."
  :move       => "Drag an atom, or drag the paper to move the whole drawing."
  :erase      => "Click an atom or a bond to erase it."
}

pub view Palette() {
  <div class="palette" role="group" aria-label="Tools">
    for at, group in groups key at {
      <div class="group">
        for choice in group key choice.label {
          <button
            class="ghost icon"
            aria-label={choice.label}
            aria-pressed={@tool == choice.tool}
            data-tip={choice.label}
            data-tip-keys={choice.keys.upper_ascii()}
            on.click={take_up(choice.tool)}
          >
            <Emblem tool={choice.tool}/>
          </button>
        }
      </div>
    }
  </div>
}

view Emblem(tool: Tool) {
  match tool {
    :bond => <Icon name={icons.slash}/>
    :ring(:benzene) => <svg viewBox="0 0 24 24">
      <path d="M12 2l9 5v10l-9 5-9-5V7zM12.5 6.3l4.7 2.6M17.2 15.1l-4.7 2.6M6.5 9.3v5.4"/>
    </svg>
    :ring(:hexagon) => <Icon name={icons.hexagon}/>
    :ring(:pentagon) => <Icon name={icons.pentagon}/>
    :element(element) => <b>{element.symbol}</b>
    :charge(charge) => <Icon
      name={if charge > 0 { icons.circle_plus } else { icons.circle_minus }}
    />
    :move => <Icon name={icons.move}/>
    :erase => <Icon name={icons.eraser}/>
  }
}
