// Choosing from a list that changes the plan. The keys that are pressed in a closed list make one
// choice, which lasts until the list is left or opened, or something else changes the plan.
//
// A closed list reports a change for each entry that the keys pass, just as an opened one does for
// a pick. They're told apart by whether a key is down, since the page hears none while it's open.
import ../set/plan { Plan }
import ./work

// In milliseconds. After a longer pause, the browser takes a letter as the start of a new word.
const typing_pause = 1000.0

var is_key_down = false

// An entry that a key has reached is only a draft, so nothing is lost to one that's passed over.
pub fn choose(apply: fn(edit Plan)) {
  if @is_key_down { return work.draft(apply) }
  var changed = copy work.plan
  apply(edit changed)
  work.save(changed)
}

// The label round a `<select>`, whose `on.change` has to call `choose`.
pub view ListField(children: view(), ...label) {
  var last_typed = -F64.infinity()

  // A space opens the list, unless it's typed as part of an entry such as "Round table".
  fn press(key: KeyEvent) {
    is_in_word = key.time_stamp - @last_typed < typing_pause
    opens_list = key.key is "Enter" | "F4"
      or (key.alt and key.key is "ArrowUp" | "ArrowDown")
      or (key.key == " " and not is_in_word)
    if opens_list { return end_choice() }
    if key.key.char_count() == 1 and not (key.ctrl or key.alt or key.meta) {
      @last_typed = key.time_stamp
    }

    @is_key_down = true
  }

  fn end_choice() {
    @last_typed = -F64.infinity()
    @is_key_down = false
    work.keep_draft()
  }

  // A list that's removed while it has the focus isn't told that it has lost it.
  <label
    ...
    on.keydown={press(event)}
    on.keyup={@is_key_down = false}
    on.pointerdown={end_choice()}
    on.focusout={end_choice()}
    on.focusin={end_choice()}
  >
    children()
  </label>
}
