// The label round a `<select>` that changes the plan, which it does with `work.choose`.
//
// A closed list reports a change for each entry that the keys pass, just as an opened one does for
// a pick. They're told apart by whether a key is down, since the page hears none while it's open.
import ./work

// In milliseconds. After a longer pause, the browser takes a letter as the start of a new word.
const typing_pause = 1000.0

pub view ListField(children: view(), ...label) {
  var last_typed = -F64.infinity()

  // A space opens the list, unless it's typed as part of an entry such as "Round table".
  fn press(key: KeyEvent) {
    is_in_word = key.time_stamp - @last_typed < typing_pause
    opens_list = key.key is "Enter" | "F4"
      or (key.alt and key.key is "ArrowUp" | "ArrowDown")
      or (key.key == " " and not is_in_word)
    if opens_list { return stop() }
    if key.key.char_count() == 1 and not (key.ctrl or key.alt or key.meta) {
      @last_typed = key.time_stamp
    }

    work.set_key_down(true)
  }

  fn stop() {
    @last_typed = -F64.infinity()
    work.set_key_down(false)
    work.end_choice()
  }

  // A list that's removed while it has the focus isn't told that it has lost it.
  <label
    ...
    on.keydown={press(event)}
    on.keyup={work.set_key_down(false)}
    on.pointerdown={stop()}
    on.focusout={stop()}
    on.focusin={stop()}
  >
    children()
  </label>
}
