// The board that the page shows, and the plan that follows from it.
import storage
import ./clock
import ./rules/sample

const sample_board = sample.evening()

// This area outlasts a killed browser, which matters when there's film in the developer.
live saved = storage.slot("board", sample_board, area: :unsent)

pub live board = @saved.value
pub live now = clock.now
pub live plan = @board.plan(@now)
