// What the tests of several modules share.
import ./app { App }
import ./cleaning { Change }

// Returns a text with one of the pieces for each generated choice.
pub fn sample(choices: [u8], pieces: [Str]) -> Text {
  choices.map(choice => pieces[choice % pieces.size]).join("")
}

// Cleans the selection, or else the current finding, and returns the changes that were made. Each
// bit that's set in `unticked` leaves a change out.
pub fn clean_some(edit app: App, unticked: u8) -> List<Change> {
  app.propose_cleaning()
  app.tick_all(true)
  for at in 0..(app.proposal()?.changes.size else 0) {
    app.highlighted = at
    if (unticked >> (at % 8)) & 1 == 1 { app.toggle_tick() }
  }

  chosen = app.proposal().map(offer => offer.chosen()) else []
  app.confirm_cleaning()
  app.close_dialogs()
  chosen
}
