// The state of the interface, and what the designer can do to it. It doesn't know about the screen.
import ./bottle { Bottle }
import ./measure { Measurements }
import ./units { ml }

pub type App { pub readonly bottle: Bottle, pub readonly measured: Measurements }

pub fn App.new() -> App {
  starter = Bottle.starter()
  App { bottle: starter, measured: Measurements.of(starter, 50 * ml) }
}
