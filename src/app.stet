// The program's state and rules. This module knows nothing about keys or colors.
import ./document { Document }

pub type App { pub message: Document }

pub fn App.new() -> App { App { message: Document.new("") } }
