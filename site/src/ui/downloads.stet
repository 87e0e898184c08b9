// The files that the page hands to the describer.
import json
import ./work

pub fn give_plan() { give(json.encode(work.plan), ".json", "application/json") }

// Every file is named after the plan.
pub fn give(contents: Str, ending: Str, content_type: Str) {
  Files.download(Files.from_bytes("{work.plan.title}{ending}", content_type, contents))
}
