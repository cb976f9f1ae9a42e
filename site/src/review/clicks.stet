// The review appears where other buttons were, so the second half of a double click may land on it.
pub fn is_deliberate(click: PointerEvent) -> Bool { click.click_count <= 1 }
