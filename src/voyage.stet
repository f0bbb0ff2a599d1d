// The worlds in the order that they're played: eight charted ones, and then random ones for ever.
import random
import ./gardens { Plan }
import ./search { Offer }
import ./puzzles
import ./shapes

pub type WorldNumber = Int where it >= 1

pub data Stage { name: Text, advice: Text, offer: Offer }

// The advice stays on the screen as she walks, so it has to be true wherever she is.
data Chart { name: Text, layers: List<Text>, plan: Plan, advice: Text }

const charts: List<Chart> = [
  Chart {
    name: "The Die",
    layers: ["#"],
    plan: Plan { gardens: 1, doors: none, wall_chance: 0.0 },
    advice: "Pegs drawn ┇1┇ lie across your swing. Walk all the way around one corner ◆ to turn them to ┅1┅, and then step on them.",
  },
  Chart {
    name: "The Knot Garden",
    layers: ["#"],
    plan: Plan { gardens: 1, doors: 2, wall_chance: 0.1 },
    advice: "Walls tie the corners together. Two corners cancel out, so find a loop around one or three.",
  },
  Chart {
    name: "The Domino",
    layers: ["##"],
    plan: Plan { gardens: 2, doors: 2, wall_chance: 0.15 },
    advice: "Two gates, in order. The second row of pegs is behind the first gate.",
  },
  Chart {
    name: "The Needle's Eye",
    layers: ["##"],
    plan: Plan { gardens: 2, doors: 2, wall_chance: 0.3, passages: 2 },
    advice: "A narrow passage admits the pendulum only lengthwise: ═ lets you through, and ║ doesn't.",
  },
  Chart {
    name: "The Elbow",
    layers: ["##", "#."],
    plan: Plan { gardens: 2, wall_chance: 0.25, passages: 2 },
    advice: "Five tiles meet at an inner corner ◇. It turns the swing just as an outer one does.",
  },
  Chart {
    name: "The Tripod",
    layers: ["##/#.", "#./.."],
    plan: Plan { gardens: 3, wall_chance: 0.3, passages: 2 },
    advice: "If a garden has no loop that you can use, go back and turn in an earlier one.",
  },
  Chart {
    name: "The Stairs",
    layers: ["###", "##.", "#.."],
    plan: Plan { gardens: 3, wall_chance: 0.35, passages: 3 },
    advice: "A wall that ends at a corner ties it to another. Look for the gap in such a wall.",
  },
  Chart {
    name: "The Great Wheel",
    layers: ["###/#.#/###"],
    plan: Plan { gardens: 4, wall_chance: 0.35, passages: 3 },
    advice: "The last charted world has a hole through its middle.",
  },
]

pub const charted_worlds = charts.size

const max_blocks = 10

// This is quick, since it doesn't make the world.
pub fn name(number: WorldNumber) -> Text {
  if charts.get(number - 1) is some(chart) { chart.name } else { "Uncharted" }
}

// The same seed and number always give the same world.
pub fn stage(seed: u32, number: WorldNumber) -> Stage {
  var rng = random.stream(seed, number)
  if charts.get(number - 1) is some(chart) {
    planet = shapes.from_layers(chart.layers.map(layer => layer[..])).enlarged()
    offer = puzzles.make(planet, chart.plan, edit rng)
      else panic("the plan for {chart.name} doesn't suit its planet")
    return Stage { name: name(number), advice: chart.advice, offer }
  }

  blocks = min(5 + (number - charts.size) / 2, max_blocks)
  planet = shapes.random_shape(blocks, edit rng).enlarged()
  plan = Plan { gardens: 1 + blocks / 3, wall_chance: 0.35, passages: 3 }
  Stage {
    name: name(number),
    advice: "Nobody has mapped this world, but its clock needs a pendulum too.",
    offer: puzzles.make(planet, plan, edit rng)
      else panic("the plan for world {number} doesn't suit its planet, with seed {seed}"),
  }
}
