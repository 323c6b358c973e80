// Ready-made weather, to start from. It's written for the north, and mirrored for the south.
import ./centers { Center, Centers }
import ./chart { Chart }
import ./country { Country }
import ./fronts { Front }
import ./land { Land }
import ./plane { Point }

pub table Scene | label: Str {
  storm         | "Winter storm"
  wave          | "Two lows on one front"
  summer        | "Summer high"
  cyclone       | "Tropical cyclone"
}

pub fn first_chart() -> Chart {
  sea = Country { name: "", land: Land { seed: 0 }, towns: [] }
  stage(:storm, Chart { country: sea, centers: Centers(), fronts: [] }).with_new_country(7)
}

// The same country and settings, under the scene's weather.
pub fn stage(scene: Scene, chart: Chart) -> Chart {
  is_south = chart.hemisphere == :south
  var centers = Centers()
  for center in centers_of(scene) {
    centers.add(
      if is_south {
        Center {
          ..center,
          at: mirrored(center.at),
          degrees: -center.degrees,
          end: center.end.map(mirrored),
        }
      } else {
        center
      }
    )
  }

  drawn = fronts_of(scene)
    .map(it => if is_south { Front { ..it, points: it.points.map(mirrored) } } else { it })
  Chart { ..chart, centers, fronts: drawn }
}

fn mirrored(point: Point) -> Point { Point { x: point.x, y: plane.height - point.y } }

// Lows run east and toward the pole at 10 to 20 knots, and highs drift after them. The cyclone goes
// west, round the flank of its high, and weakens as it leaves the warm sea.
fn centers_of(scene: Scene) -> List<Center> {
  match scene {
    :storm => [
      sent(oval(:low, (470, 230), strength: 36, radius: 150, degrees: -25), (700, 215), 42),
      sent(oval(:high, (960, 590), strength: 18, radius: 210, degrees: -30), (1110, 635), 15),
      sent(oval(:high, (90, 560), strength: 10, radius: 150, degrees: 70), (310, 565), 17),
      sent(oval(:low, (1080, 110), strength: 14, radius: 110, degrees: 10), (1170, 70), 9),
    ]
    :wave => [
      sent(oval(:low, (320, 380), strength: 15, radius: 120, degrees: -15), (490, 340), 23),
      sent(oval(:low, (850, 250), strength: 26, radius: 140, degrees: -20), (1000, 170), 30),
      sent(oval(:high, (640, 730), strength: 15, radius: 260, degrees: -10), (750, 720), 16),
      sent(oval(:high, (330, 60), strength: 12, radius: 180, degrees: -10), (450, 70), 14),
    ]
    :summer => [
      sent(oval(:high, (660, 430), strength: 21, radius: 300, degrees: -20), (730, 410), 23),
      sent(oval(:low, (130, 100), strength: 18, radius: 140, degrees: -40), (250, 70), 14),
      sent(oval(:low, (1110, 700), strength: 8, radius: 120, degrees: -30), (1040, 730), 7),
    ]
    :cyclone => [
      sent(
        Center { ..oval(:low, (760, 560), strength: 50, radius: 85, degrees: 0), stretch: 100 },
        (630, 490),
        44,
      ),
      sent(oval(:high, (900, 120), strength: 13, radius: 280, degrees: 5), (980, 135), 14),
      sent(oval(:high, (130, 260), strength: 8, radius: 200, degrees: 20), (70, 205), 6),
    ]
  }
}

fn fronts_of(scene: Scene) -> List<Front> {
  match scene {
    :storm => [
      front(:occluded, [(486, 205), (545, 195), (600, 240), (622, 318)]),
      front(:warm, [(622, 318), (705, 345), (775, 410), (815, 505)]),
      front(:cold, [(622, 318), (600, 430), (530, 545), (420, 645), (270, 715)]),
    ]
    :wave => [
      front(:natural, [
        (40, 620), (190, 550), (280, 440), (335, 400), (430, 430), (560, 470), (700, 420),
        (800, 320), (870, 275), (990, 320), (1120, 440),
      ]),
    ]
    :summer => [
      front(:warm, [(160, 120), (270, 110), (390, 130), (480, 175)]),
      front(:cold, [(160, 120), (160, 230), (115, 340), (20, 440)]),
    ]
    :cyclone => []
  }
}

fn oval(kind: centers.Kind, at: (Int, Int), strength: Int, radius: Int, degrees: Int) -> Center {
  Center { kind, at: Point { x: at.0, y: at.1 }, strength, radius, stretch: 135, degrees }
}

fn sent(center: Center, end: (Int, Int), end_strength: Int) -> Center {
  Center { ..center, end: Point { x: end.0, y: end.1 }, end_strength }
}

fn front(kind: fronts.Kind, points: [(Int, Int)]) -> Front {
  Front { kind, points: points.map(((x, y)) => Point { x, y }) }
}
