// Everything in the picture that moves.
import math { pi }
import ./layout/ground { Ground, Stage }
import ./layout/point { ease }
import ./ledger
import ./rules/favor { Favor }

const curl_seconds = 1.8
const lift_seconds = 1.9
const longest_lifting_seconds = 10.0
const turn_seconds = 18.0
const every_necklace = Int.max_value()

pub var is_curled = false
var curl = 0.0
var stage = stage_for_window()

pub var is_spinning = not prefers_stillness()
pub var spin = 0.0

// `progress` is 2.5 when two necklaces are up and the third is halfway.
var wanted = 0
var progress = 0.0
var hoisted_loops: List<List<Favor>> = []

pub live pavement = Ground { stage: @stage, curl: ease(@curl) }

live loops = ledger.plan.necklaces.map(necklace => necklace.round)
pub live goal = min(@wanted, @loops.size)
pub live lifted = @progress.floor().to_int_clamped(0, @loops.size)
pub live is_rising = @lifted < @loops.size and @progress > F64(@lifted)
pub live height = ease(@progress - F64(@lifted))

pub fn set_curled(is_on: Bool) { @is_curled = is_on }
pub fn set_spinning(is_on: Bool) { @is_spinning = is_on }

// Asking for all of them covers those that later favors make, too.
pub fn lift(count: Int) {
  @wanted = if count > 0 and count == @loops.size { every_necklace } else { count }
}

pub fn hang_all_at_once() { (@wanted, @progress) = (0, 0.0) }

task hoist {
  restart on @goal, @loops

  // When the favors change, necklaces stay up only as far as they're still the same loops.
  earlier = replace(edit @hoisted_loops, @loops)
  @progress = min(@progress, F64(count_unchanged(earlier, @loops)))

  distance = F64(@goal) - @progress
  rate = max(1.0 / lift_seconds, distance.abs() / longest_lifting_seconds)
  haste = if distance < 0.0 { 3.0 } else { 1.0 }
  var last_frame = await Window.next_frame()
  while @progress != F64(@goal) {
    seconds = await next_frame(edit last_frame)
    @progress = approach(@progress, F64(@goal), seconds * rate * haste)
  }
}

fn count_unchanged(earlier: [List<Favor>], now: [List<Favor>]) -> Int {
  for i, round in earlier {
    if now.get(i) != round { return i }
  }

  earlier.size
}

task turn {
  run while @is_spinning and @progress > 0.0

  var last_frame = await Window.next_frame()
  loop {
    seconds = await next_frame(edit last_frame)
    @spin = (@spin + 2.0 * pi * seconds / turn_seconds).floor_mod(2.0 * pi)
  }
}

task bend {
  restart on @is_curled

  target = if @is_curled { 1.0 } else { 0.0 }
  var last_frame = await Window.next_frame()
  while @curl != target {
    seconds = await next_frame(edit last_frame)
    @curl = approach(@curl, target, seconds / curl_seconds)
  }
}

task fit_window {
  loop {
    await Window.wait_for(["resize"])
    @stage = stage_for_window()
  }
}

fn stage_for_window() -> Stage {
  if Window.size().0 < 640 { :tall } else { :wide }
}

// Returns the seconds since the last frame. A hidden tab gets none, so a long gap counts as short.
fn next_frame(edit last_frame: F64) -> F64 {
  now = await Window.next_frame()
  min(now - replace(edit last_frame, now), 250.0) / 1000.0
}

// Someone who has asked for less motion goes straight to the target.
fn approach(from: F64, target: F64, step: F64) -> F64 {
  if prefers_stillness() { target } else { target.clamp(from - step, from + step) }
}

fn prefers_stillness() -> Bool { Window.matches_media("(prefers-reduced-motion: reduce)") }
