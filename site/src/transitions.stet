// The sign takes a moment to catch up with the selection.
import ./motion { over }
import ./selection
import ./sign/wording { Relettering, Wording }

// From 0 in daylight to 1 when only the spotlight is left.
pub var dusk = 0.0
pub var lettering = Relettering { before: Wording {}, after: Wording {}, progress: 1.0 }

live wanted_dusk = if selection.lit.is_empty() { 0.0 } else { 1.0 }

task dim {
  restart on @wanted_dusk

  from = @dusk
  await over(400ms, progress => @dusk = from + (@wanted_dusk - from) * progress)
}

task reletter {
  restart on selection.words

  @lettering = @lettering.toward(selection.words)
  await over(1400ms, progress => @lettering.progress = progress)
}
