// What the site file tells the simulator, and nobody tells the crews. They find out that a bin is
// dry by opening it, and that a conveyor is broken by watching it.
import /src/site { Kg, Seconds }

// The fields are internal, so code outside this folder can't read them.
pub type Hidden {
  internal bins_kg: List<Kg>,
  internal breaks_at_seconds: List<Seconds?>,  // When each conveyor's motor fails for good.
}

pub fn Hidden.new(bins_kg: [Kg], breaks_at_seconds: [Seconds?]) -> Hidden {
  Hidden { bins_kg, breaks_at_seconds }
}
