// Tells someone that the reading they chose has been dropped before they sent it.

// The reason is as it was typed, so it may be too long to save.
pub data Dropped { codes: List<Text>, reason: Text }

pub view DroppedNotice(edit dropped: Dropped?, because: Str) {
  if @dropped is some(it) {
    <div class="alert warning dropped" role="alert">
      <span>
        "Your earlier choice, {it.codes.join(" ")}, was dropped because {because}."
        if not it.reason.is_blank() { " Its reason was “{it.reason}”." }
      </span>
      <button type="button" class="small" on.click={@dropped = none}>"Dismiss"</button>
    </div>
  }
}
