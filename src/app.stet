// Where the user is in the log, and what she can do there. This module knows nothing about the
// screen.
import ./grouping { Grouping, Rules }

// Each line takes three steps.
pub type Phase = split | score | place

pub type App {
  pub readonly grouping: Grouping,
  pub readonly line: Size = 0,
  pub readonly phase: Phase = :split,
}

pub fn App.new(take lines: List<Text>, take rules: Rules) -> App {
  require lines.size > 0

  var grouping = Grouping.new(lines, rules)
  while not grouping.is_finished() { grouping.group_next_line() }
  App { grouping }
}

// The current line counts as read once it's placed.
pub fn App.lines_read(self) -> Size {
  if @phase is :place { @line + 1 } else { @line }
}

pub fn App.last_line(self) -> Size { @grouping.lines.size - 1 }

fn App.go_to(edit self, line: Size, phase: Phase) { (@line, @phase) = (line, phase) }

pub fn App.step(edit self) {
  match @phase {
    :split => @go_to(@line, :score)
    :score => @go_to(@line, :place)
    :place => if @line < @last_line() { @go_to(@line + 1, :split) }
  }
}

pub fn App.step_back(edit self) {
  match @phase {
    :split => if @line > 0 { @go_to(@line - 1, :place) }
    :score => @go_to(@line, :split)
    :place => @go_to(@line, :score)
  }
}

pub fn App.next_line(edit self) {
  if @lines_read() <= @last_line() { @go_to(@lines_read(), :place) }
}

pub fn App.previous_line(edit self) {
  if @line > 0 { @go_to(@line - 1, :place) } else { @go_to_start() }
}

pub fn App.go_to_start(edit self) { @go_to(0, :split) }

pub fn App.go_to_end(edit self) { @go_to(@last_line(), :place) }
