import ../saved_week

pub view SaveTrouble() {
  if saved_week.has_failed {
    <p class="refusal" id="unsaved" role="alert">
      "The week couldn't be saved. You can play on in this tab, but a reload goes back to the last save."
    </p>
  } else if saved_week.is_unreadable {
    <p class="refusal" role="alert">"The week that was saved can't be read."</p>
  }
}
