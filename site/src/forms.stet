// Which form is open over the page.

// A form with no id makes a new entry.
pub type Form = cue(id: Int?) | composition(id: Int?) | recut | details | new_episode

pub var current: Form? = none

pub fn open(form: Form) { @current = form }

pub fn close() { @current = none }
