// Everything in the picture that moves.
import ./layout/ground { Ground, Stage }
import ./layout/point { ease }

const curl_seconds = 1.8

pub var is_curled = false
var curl = 0.0
var stage = stage_for_window()

pub live pavement = Ground { stage: @stage, curl: ease(@curl) }

pub fn set_curled(is_on: Bool) { @is_curled = is_on }

task bend {
  restart on @is_curled

  goal = if @is_curled { 1.0 } else { 0.0 }
  var last_frame = await Window.next_frame()
  while @curl != goal {
    seconds = await next_frame(edit last_frame)
    @curl = approach(@curl, goal, seconds / curl_seconds)
  }
}

task fit_window {
  loop {
    await Window.wait_for(["resize"])
    @stage = stage_for_window()
  }
}

fn stage_for_window() -> Stage {
  if Window.size().0 < 640 { :tall } else { :wide }
}

// Returns the seconds since the last frame. A hidden tab gets none, so a long gap counts as short.
fn next_frame(edit last_frame: F64) -> F64 {
  now = await Window.next_frame()
  min(now - replace(edit last_frame, now), 250.0) / 1000.0
}

// Someone who has asked for less motion goes straight to the goal.
fn approach(from: F64, goal: F64, step: F64) -> F64 {
  if prefers_stillness() { goal } else { goal.clamp(from - step, from + step) }
}

fn prefers_stillness() -> Bool { Window.matches_media("(prefers-reduced-motion: reduce)") }
