// Whether the timeline is moving the date by itself. Opening the memo or a report pauses it, so
// that what she's reading doesn't change under her.

pub var is_playing = false

pub fn toggle() { @is_playing = not @is_playing }

pub fn pause() { @is_playing = false }
