// The reasons for which the model gives up on a corner. Each reaches the caller as it is.

// Why a corner's start-up can't be worked out. Its text says what to try.
pub type Reason =
  // The bias lags so far that the amplitude keeps swelling and collapsing, and never settles.
  | squegs
  // The bias loop rings at half the crystal's frequency, which changes the time and the amplitude
  // in a way that isn't simulated.
  | subharmonic
  // The settled gate voltage goes past an end of the curve's sweep, which stops more than a
  // twentieth of the supply before its rail.
  | sweep_too_short

Reason is Shown {
  fn text(self) -> Text {
    match self {
      :squegs => "it squegs, so try a smaller feedback resistor"
      :subharmonic => "it rings at half the frequency, so try a larger feedback resistor"
      :sweep_too_short => "the sweep is too short, so try one from ground to the supply"
    }
  }
}
