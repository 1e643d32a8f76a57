// The state of the interface, and what the player can do to it. It knows nothing about the screen.
import ./route { Route, RouteNumber }

pub type App { pub readonly route: Route }

pub fn App.new(number: RouteNumber) -> App { App { route: Route.new(number) } }
