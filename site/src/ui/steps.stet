// Which of the three steps the describer is at.

pub table Step | title: Str {
  stage        | "Set the stage"
  touch        | "Check the spacing"
  master       | "Print the master"
}

pub var current = Step.stage

pub fn go_to(next: Step) { @current = next }
