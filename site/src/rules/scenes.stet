// Ready-made weather, to start from.
import ./centers { Center, Centers }
import ./chart { Chart }
import ./country { Country }
import ./fronts { Front }
import ./land { Land }
import ./plane { Point }

pub fn first_chart() -> Chart {
  var centers = Centers()
  centers.add(oval(:low, (470, 230), strength: 36, radius: 150, degrees: -25))
  centers.add(oval(:high, (960, 590), strength: 18, radius: 210, degrees: -30))
  centers.add(oval(:high, (90, 560), strength: 10, radius: 150, degrees: 70))
  centers.add(oval(:low, (1080, 110), strength: 14, radius: 110, degrees: 10))
  Chart {
    country: Country { name: "", land: Land { seed: 0 }, towns: [] },
    centers,
    fronts: [
      front(:occluded, [(486, 205), (545, 195), (600, 240), (622, 318)]),
      front(:warm, [(622, 318), (705, 345), (775, 410), (815, 505)]),
      front(:cold, [(622, 318), (600, 430), (530, 545), (420, 645), (270, 715)]),
    ],
  }.with_new_country(7)
}

fn oval(kind: centers.Kind, at: (Int, Int), strength: Int, radius: Int, degrees: Int) -> Center {
  Center { kind, at: Point { x: at.0, y: at.1 }, strength, radius, stretch: 135, degrees }
}

fn front(kind: fronts.Kind, points: [(Int, Int)]) -> Front {
  Front { kind, points: points.map(((x, y)) => Point { x, y }) }
}
