// The reasons for giving no distance.

pub type Refusal = too_faint | too_bright | instrument_fault

Refusal is Shown {
  fn text(self) -> Text {
    match self {
      :too_faint => "the echo is too faint"
      :too_bright => "the echo saturates the detector, even at full attenuation"
      :instrument_fault => "the instrument reported a fault"
    }
  }
}
