// The chart that's open.
import ../rules/scenes

pub var chart = scenes.first_chart()
