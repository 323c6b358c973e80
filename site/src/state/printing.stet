// Getting the sheet ready for paper. The page isn't drawn again once printing has begun, so the day
// has to be whole, for the forecasts, and the hour that's picked has to be shown.
import ./pen
import ./shown
import ./today

pub live is_waiting = print.running and not today.is_whole

// The wait may end in the middle of a stroke or a drag, which is then left to finish.
pub action print() {
  skip if running

  today.finish_if_quick()
  await until today.is_whole and not shown.is_lagging and (not pen.is_down or pen.is_held_by_keys)
  await next_draw()
  Window.print()
}

// The browser's own Print can't be made to wait, so this has to hold up the page.
task finish_for_paper {
  loop {
    await Window.wait_for(["beforeprint"])
    today.finish()
    shown.catch_up()
  }
}
