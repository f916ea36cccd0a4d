// How much of the panels' cells the sun reaches. Areas are in square millimeters.
import ./block { Block, Vec }
import ./craft { Craft, Panel, Side }
import ./rays { Rays }

// `facing` weighs each lit area by the cosine of the sun's angle to it, as the power does.
pub data Sunlight { lit: F64 = 0, facing: F64 = 0 }

pub fn has_cells(panel: Panel, side: Side) -> Bool {
  side.axis == 2 and if side.sign > 0 { panel.cells.on_front } else { panel.cells.on_back }
}

// The most that could be lit. Each panel counts once, since only one side can face the sun.
pub fn panel_area(satellite: Craft) -> F64 {
  satellite.panels.sum(panel => 4 * panel.shape.half[0] * panel.shape.half[1])
}

pub fn measure(satellite: Craft, parts: [Block], sun: Vec) -> Sunlight {
  light = Rays(parts, sun)
  var total = Sunlight {}
  for index, panel in satellite.panels {
    for side in rays.sides_facing(parts[index], sun) {
      if not has_cells(panel, side) { continue }
      lit = light.split([rays.face(parts[index], side)], index).reached.sum(p => rays.area(p))
      total.lit += lit
      total.facing += lit * rays.normal(parts[index], side).dot(sun)
    }
  }

  total
}
