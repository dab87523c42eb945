// Tells a double click from two single ones. A tap is a click too.
import ./sign/point { Point }

// Clicks are in the same place if they're fewer pixels apart than this.
const wobble = 24.0

// This gives a second click that was only just in time a moment to be handled.
const grace = 30ms

// `time` is when it ended, from the opening of the page.
pub data Click { pixel: Point, time: Duration, is_mouse: Bool }

fn Click.longest_gap(self) -> Duration { if @is_mouse { 500ms } else { 350ms } }

fn Click.follows(self, earlier: Click) -> Bool {
  @time - earlier.time <= min(@longest_gap(), earlier.longest_gap())
    and (@pixel - earlier.pixel).length() < wobble
}

// How long a click is held before it picks.
pub fn Click.hold_time(self) -> Duration {
  claim result < if @is_mouse { 600ms } else { 500ms }

  // It never picks while another click could still make it a double one.
  claim every next: Click { if next.follows(self) { next.time - @time < result } }

  @longest_gap() + grace
}

pub type Meaning = pick | zoom

pub type Clicks { latest: Click? = none }

pub fn Clicks.new() -> Clicks { Clicks {} }

pub fn Clicks.add(edit self, click: Click) -> Meaning {
  is_double = @latest is some(latest) and click.follows(latest)
  @latest = if is_double { none } else { click }
  if is_double { :zoom } else { :pick }
}
