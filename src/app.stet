// The program's state, and what the animator can do to it. This module knows nothing about the
// screen.
import ./browser { Browser }

// `cursor` is a position among the structures that are on show.
pub type App { pub browser: Browser, pub cursor: Size = 0 }

pub fn App.new() -> App { App { browser: Browser.new() } }
