// What a finished stroke makes, and what the page says about that.
import widgets/toasts
import ../rules/centers { Center }
import ../rules/fronts
import ../rules/marks { Clash, Mark, Refusal }
import ../rules/plane { Vector }
import ../rules/sizes
import ./document
import ./flights
import ./pen { Tool }

pub fn draw(stroke: [Vector], tool: Tool, front_kind: fronts.Kind) {
  add(stroke, tool, front_kind) catch refused {
    toasts.show(match refused {
      Refusal(refusal) => refusal.advice
      Clash(clash) => clash.advice()
    })
  }
}

fn add(stroke: [Vector], tool: Tool, front_kind: fronts.Kind) {
  var chart = document.settled
  mark: Mark? = match tool {
    :move => return
    :balloon => return flights.release(stroke[stroke.size - 1])
    :low => marks.add_center(edit chart, stroke, :low)
    :high => marks.add_center(edit chart, stroke, :high)
    :front => marks.add_front(edit chart, stroke, front_kind)
    :town => marks.add_town(edit chart, stroke[stroke.size - 1], Random.below(1_000_000))
    :land => {
      marks.add_land(edit chart, stroke)
      none
    }
  }

  shrunk = sizes.shrunk(document.settled.centers.all, chart.centers.all)
  if not document.commit(chart) { return }
  document.select(mark)
  report_shrunk(shrunk)
}

fn report_shrunk(shrunk: [Center]) {
  first = shrunk.first() else return
  subject = if shrunk.size == 1 {
    "The {first.title(document.unit)} has"
  } else {
    "{shrunk.size} {first.kind.name}s have"
  }

  toasts.show("{subject} shrunk to make room for the new one. Moving them apart will undo that.")
}
