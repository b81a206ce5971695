// The heading of whichever screen is showing. It takes the focus when what had that has gone.

pub const id: HtmlName = "screen-heading"

pub fn focus() { Window.focus(id) }
