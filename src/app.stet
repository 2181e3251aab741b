// The state of the interface, and what the designer can do to it. It knows nothing about the
// screen.
import ./bottle { Bottle }

pub type App { pub readonly bottle: Bottle }

pub fn App.new() -> App { App { bottle: Bottle.starter() } }
