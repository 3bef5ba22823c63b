import ./group { GroupCount }
import ./lab { Lab, Minutes }
import ./look { Look, Palette }
import ./rehearsal { Rehearsal, rehearse }
import ./stopwatch { Seconds }
import ./strip { Strip }

const shelf = """
  liquid Water: 10 minutes
  dye Cyan: #20b0e0, 0% in water
  dye Magenta: #e03090, 50% in water
  dye Yellow: #f8e020, 80% in water
  dye Filler: white, 50% in water
  dye Magenta's double: #e23292, 51% in water
  dye Quick magenta: #e03090, 30% in water
  dye Nudged magenta: #e03090, 47% in water
  dye Aqua: cyan, 0% in water
  dye Green: #20a868, 50% in water
  dye Teal: #008888, 50% in water
  dye Primrose: #ffff60, 20% in water
  dye Soot: #383838, 100% in water
  """

// Returns a lab with a pen for each recipe. `stock` has the lines for its liquids and dyes.
pub fn lab_of(recipes: [Str], stock: Str = shelf) -> Lab {
  var text = "{stock}\n"
  for at, recipe in recipes { text.add("pen Pen {at + 1}: {recipe}\n") }
  lab.parse(text)
}

// A dye that a test has made up, and its parts in a pen. `clings` has an entry for each liquid.
pub data Portion { name: Text, color: Text, clings: List<Int>, parts: Int }

// Returns a lab with a pen for each mixture, and a liquid for each time to climb the strip.
pub fn mixed_lab(mixtures: [List<Portion>], climb_minutes: [Int]) -> Lab {
  var stock = List<Text>()
  for at, minutes in climb_minutes { stock.push("liquid {at}: {minutes} minutes") }
  for mixture in mixtures {
    for dye in mixture {
      clings = List.filled_by(dye.clings.size, at => "{dye.clings[at]}% in {at}")
      stock.push_unique("dye {dye.name}: {dye.color}, {clings.join(", ")}")
    }
  }

  recipes = mixtures.map(mixture => mixture.map(dye => "{dye.parts} parts {dye.name}").join(", "))
  lab_of(recipes.map(recipe => recipe[..]), stock.join("\n"))
}

// Rehearses as the command would, with just the options that are given.
pub fn rehearsal_of(
  listed: Lab,
  minutes: Minutes,
  mystery: Size? = none,
  groups: GroupCount? = none,
  palette: Palette = :color,
) -> Rehearsal {
  rehearse(listed, minutes, mystery, groups, palette)
}

// Returns a recipe's strip after `seconds` in water.
pub fn look_of(recipe: Str, seconds: Seconds = 600) -> Look {
  look_afresh(lab_of([recipe, recipe]), 0, 0, seconds)
}

// Runs one pen up a new strip, without the code that runs the trials.
pub fn look_afresh(listed: Lab, pen: Size, liquid: Size, seconds: Seconds) -> Look {
  var climbing = Strip(listed, pen, liquid)
  climbing.run_until(seconds)
  Look.of(climbing)
}
