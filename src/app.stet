// The state of the interface. This module knows nothing about the screen.
import ./chiller { Chiller }
import ./example

pub data App { chillers: List<Chiller> }

pub fn App.new() -> App { App { chillers: example.chillers() } }
