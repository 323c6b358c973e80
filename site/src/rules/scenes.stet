// Ready-made weather, to start from. It's written for the north, and mirrored for the south.
import ./centers { Center, Centers }
import ./chart { Chart }
import ./country { Country }
import ./fronts { Front }
import ./land { Land }
import ./plane { Point }

pub table Scene | label: Str {
  storm         | "Winter storm"
  wave          | "Two lows on one front"
  summer        | "Summer high"
  cyclone       | "Tropical cyclone"
}

pub fn first_chart() -> Chart {
  sea = Country { name: "", land: Land { seed: 0 }, towns: [] }
  stage(:storm, Chart { country: sea, centers: Centers(), fronts: [] }).with_new_country(7)
}

// The same country and settings, under the scene's weather.
pub fn stage(scene: Scene, chart: Chart) -> Chart {
  is_south = chart.hemisphere == :south
  var centers = Centers()
  for center in centers_of(scene) {
    centers.add(
      if is_south {
        Center { ..center, at: mirrored(center.at), degrees: -center.degrees }
      } else {
        center
      }
    )
  }

  drawn = fronts_of(scene)
    .map(it => if is_south { Front { ..it, points: it.points.map(mirrored) } } else { it })
  Chart { ..chart, centers, fronts: drawn }
}

fn mirrored(point: Point) -> Point { Point { x: point.x, y: plane.height - point.y } }

fn centers_of(scene: Scene) -> List<Center> {
  match scene {
    :storm => [
      oval(:low, (470, 230), strength: 36, radius: 150, degrees: -25),
      oval(:high, (960, 590), strength: 18, radius: 210, degrees: -30),
      oval(:high, (90, 560), strength: 10, radius: 150, degrees: 70),
      oval(:low, (1080, 110), strength: 14, radius: 110, degrees: 10),
    ]
    :wave => [
      oval(:low, (320, 380), strength: 15, radius: 120, degrees: -15),
      oval(:low, (850, 250), strength: 26, radius: 140, degrees: -20),
      oval(:high, (640, 730), strength: 15, radius: 260, degrees: -10),
      oval(:high, (330, 60), strength: 12, radius: 180, degrees: -10),
    ]
    :summer => [
      oval(:high, (660, 430), strength: 21, radius: 300, degrees: -20),
      oval(:low, (130, 100), strength: 18, radius: 140, degrees: -40),
      oval(:low, (1110, 700), strength: 8, radius: 120, degrees: -30),
    ]
    :cyclone => [
      Center { ..oval(:low, (760, 560), strength: 50, radius: 85, degrees: 0), stretch: 100 },
      oval(:high, (900, 120), strength: 13, radius: 280, degrees: 5),
      oval(:high, (130, 260), strength: 8, radius: 200, degrees: 20),
    ]
  }
}

fn fronts_of(scene: Scene) -> List<Front> {
  match scene {
    :storm => [
      front(:occluded, [(486, 205), (545, 195), (600, 240), (622, 318)]),
      front(:warm, [(622, 318), (705, 345), (775, 410), (815, 505)]),
      front(:cold, [(622, 318), (600, 430), (530, 545), (420, 645), (270, 715)]),
    ]
    :wave => [
      front(:natural, [
        (40, 620), (190, 550), (280, 440), (335, 400), (430, 430), (560, 470), (700, 420),
        (800, 320), (870, 275), (990, 320), (1120, 440),
      ]),
    ]
    :summer => [
      front(:warm, [(160, 120), (270, 110), (390, 130), (480, 175)]),
      front(:cold, [(160, 120), (160, 230), (115, 340), (20, 440)]),
    ]
    :cyclone => []
  }
}

fn oval(kind: centers.Kind, at: (Int, Int), strength: Int, radius: Int, degrees: Int) -> Center {
  Center { kind, at: Point { x: at.0, y: at.1 }, strength, radius, stretch: 135, degrees }
}

fn front(kind: fronts.Kind, points: [(Int, Int)]) -> Front {
  Front { kind, points: points.map(((x, y)) => Point { x, y }) }
}
