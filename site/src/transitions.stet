// What changes gradually: the first painting, and the sign catching up with the selection.
import ./cafe/history { breakfast_count }
import ./motion { over }
import ./selection
import ./sign/wording { Relettering, Wording }
import ./viewpoint

pub var served: Size = 0

// From 0 in daylight to 1 when only the spotlight is left.
pub var dusk = 0.0
pub var lettering = Relettering { before: Wording {}, after: Wording {}, progress: 1.0 }

live is_exploring = viewpoint.can_zoom_out or not selection.lit.is_empty()
live wanted_dusk = if selection.lit.is_empty() { 0.0 } else { 1.0 }

// The thirty years are painted as the page opens, but nobody who wants to explore is kept waiting.
task paint_the_years {
  restart on @is_exploring

  if @served == 0 and not @is_exploring {
    await over(
      4500ms,
      progress => @served = (progress * breakfast_count).to_int_clamped(1, breakfast_count),
    )
  }

  @served = breakfast_count
}

task dim {
  restart on @wanted_dusk

  from = @dusk
  await over(400ms, progress => @dusk = from + (@wanted_dusk - from) * progress)
}

task reletter {
  restart on selection.words

  @lettering = @lettering.toward(selection.words)
  await over(1400ms, progress => @lettering.progress = progress)
}
