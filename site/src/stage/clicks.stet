// Groups clicks into runs, and says what each click is for. A tap is a click too.
import ../sign/point { Point }

// Clicks are in the same place if they're fewer pixels apart than this.
const wobble = 24.0

// This gives a second click that was only just in time a moment to be handled.
const grace = 30ms

// `time` is when it ended, from the opening of the page.
pub data Click { pixel: Point, time: Duration, is_mouse: Bool }

fn Click.longest_gap(self) -> Duration {
  if @is_mouse { 500ms } else { 350ms }
}

fn Click.follows(self, earlier: Click) -> Bool {
  @time - earlier.time <= min(@longest_gap(), earlier.longest_gap())
    and (@pixel - earlier.pixel).length() < wobble
}

// How long a click is held before it picks.
pub fn Click.hold_time(self) -> Duration {
  claim result < if @is_mouse { 600ms } else { 500ms }

  // It never picks while another click could still make it a double one.
  claim every next: Click {
    if is_double_click(self, next) { next.time - @time < result }
  }

  @longest_gap() + grace
}

pub type Meaning = pick | zoom | nothing

// The latest clicks, of which each followed the one before.
pub type Run { latest: Click? = none, length: Size = 0 }
  claim (@latest is none) == (@length == 0)

pub fn Run.new() -> Run { Run {} }

// Only a run's first click asks to pick, and its second calls that off.
pub fn Run.add(edit self, click: Click) -> Meaning {
  spec goes_on = (old @latest) is some(earlier) and is_double_click(earlier, click)
  claim identical(@latest, some(click))
  claim @length == if goes_on { old @length + 1 } else { 1 }
  claim (result == :pick) == not goes_on
  claim (result == :zoom) == (@length % 2 == 0)

  @length = if @latest is some(latest) and click.follows(latest) { @length + 1 } else { 1 }
  @latest = click
  if @length == 1 { :pick } else if @length % 2 == 0 { :zoom } else { :nothing }
}

// This has the owner's numbers, so that the claims don't take them from the code.
spec fn is_double_click(first: Click, second: Click) -> Bool {
  limit = if first.is_mouse and second.is_mouse { 500ms } else { 350ms }
  second.time - first.time <= limit and (second.pixel - first.pixel).length() < 24.0
}
