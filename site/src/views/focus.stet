// A step that replaces the panel removes the button that was pressed. The focus goes to the new
// heading and not to another button, so that a key that's held down can't race through a round.
pub fn to_heading() { Window.focus("heading") }
