// The reasons for giving no distance.

pub type Refusal =
  | leaf_in_beam
  | too_faint
  | too_bright
  | too_near
  | too_far
  | disagreement
  | ambiguous
  | bad_reference
  | drifting
  | instrument_fault

Refusal is Shown {
  fn text(self) -> Text {
    match self {
      :leaf_in_beam => "a leaf or some other surface shares the beam"
      :too_faint => "the echo is too faint"
      :too_bright => "the echo saturates the detector, even at full attenuation"
      :too_near => "the surface is nearer than the range allows"
      :too_far => "the surface is farther than the range allows"
      :disagreement => "the frequencies disagree about the distance"
      :ambiguous => "the frequencies don't single out one distance"
      :bad_reference => "the internal reference is saturated or too faint, and needs service"
      :drifting => "the internal reference goes stale as soon as it's measured"
      :instrument_fault => "the instrument reported a fault"
    }
  }
}
