// An instrument whose scene changes from one shot to the next.
import random
import ../instrument { Beam, Instrument, Tone }
import ../simulator { Simulator, reflectance_for }

// What happens to each leaf, or to a surface that's alone in the beam. A shot takes 20 ms.
pub type Weather =
  | calm
  // It moves along the beam at 0.3 m a second.
  | breeze
  // It does so at any steady speed up to 1 m a second.
  | gusts
  // It loses up to half of its brightness, by a different amount at each shot.
  | flicker
  // It has half of the beam, and once or twice takes up to half of the wall's half, or gives it
  // back.
  | flutter
  // It enters the beam or leaves it, once or twice.
  | comes_and_goes
  // It does that too, but hides the wall, and is within 10% as bright.
  | hides_wall

// The wall is the scene's first surface.
pub type Wind {
  pub device: Simulator,
  rng: random.Rng,
  weather: Weather = :calm,
  mm_per_shot: F64 = 0.0,
  most_change: F64 = 0.0,
  // The leaf is in the beam between these two counts of shots, or else outside them.
  visit: (Int, Int) = (0, 0),
  is_visitor: Bool = false,
}

pub fn Wind.new() -> Wind { Wind { device: Simulator([]), rng: random.new(2) } }

// Draws what will happen during the next measurement, whose scene has to be set first.
pub fn Wind.start(edit self, weather: Weather) {
  @weather = weather
  speed = if weather == :gusts { 20.0 * @rng.float() } else { 6.0 }
  @mm_per_shot = if @rng.chance(0.5) { speed } else { -speed }
  @most_change = 0.5 * @rng.float()
  from = @device.shots + @rng.between(1, 16)
  @visit = (from, from + @rng.between(1, 16))
  @is_visitor = @rng.chance(0.5)
  if weather == :hides_wall {
    strength = (0.9 + 0.2 * @rng.float()) * @device.scene[0].strength()
    edit leaf = @device.scene[1]
    leaf.reflectance = reflectance_for(strength, leaf.millimeters)
  }
}

fn Wind.blow(edit self) {
  is_there = (@visit.0 <= @device.shots < @visit.1) == @is_visitor
  first_leaf = min(@device.scene.size - 1, 1)
  for edit leaf in @device.scene[first_leaf..] {
    match @weather {
      :calm => {}
      :breeze | :gusts => leaf.millimeters = max(leaf.millimeters + @mm_per_shot, 0.0)
      :flicker => leaf.share = 1.0 - @most_change * @rng.float()
      :flutter => leaf.share = if is_there { 0.5 + @most_change / 2.0 } else { 0.5 }
      :comes_and_goes | :hides_wall => leaf.share = if is_there { 1.0 } else { 0.0 }
    }
  }

  if @weather is :flutter | :hides_wall { @device.scene[0].share = 1.0 - @device.scene[1].share }
}

pub Wind is Instrument {
  fn laser_on(edit self) -> Instrument.laser_on {
    with Instrument = edit @device { Instrument.laser_on() }
  }

  fn laser_off(edit self) {
    with Instrument = edit @device { Instrument.laser_off() }
  }

  fn shoot(edit self, tone: Tone, beam: Beam) -> Instrument.shoot {
    @blow()
    with Instrument = edit @device { Instrument.shoot(tone, beam) }
  }
}
