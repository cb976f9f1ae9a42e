// Nothing changes size from one moment of a replay or a line to the next, so that Earlier and Later
// stay under the pointer. That goes for what's below them too, since a page that gets shorter
// scrolls. These views keep the room of whatever comes, goes or wraps, and meter.css does the same
// for the meter's rows.

// Shows one caption. They all lie unseen under it, and make room for the longest.
pub view SteadyCaption(captions: [Text], index: Int) {
  <div class="captions">
    <p class="caption" role="status">{captions[index]}</p>
    for place, caption in captions key place { <p class="keeps-room" data-caption={caption}></p> }
  </div>
}

// Stands in for a button that other moments have. It's empty, so that nobody can find or press it.
pub view RoomForButton() {
  <span class="button keeps-room"></span>
}

// A note that takes up its room even while it isn't shown.
pub view SteadyNote(is_shown: Bool, children: view()) {
  <small class="muted" class.keeps-room={not is_shown}>children()</small>
}
