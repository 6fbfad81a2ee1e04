// Where the user is in the log, and what she can do there. This module draws nothing, and reads no
// keys.
import ./grouping { Grouping, Rules, WordCount }
import ./protection { Kind }
import ./replay { Replay, warn_of_buried_words, warn_of_unused_rules }
import ./sentence { Sentence }
import ./template { Percent, Slot, word_at }

// Each line takes three steps.
pub type Phase = split | score | place

pub type Dialog = help | words(WordList) | replace_file | unsaved_rules

// `longest` is the size of the longest word, in bytes.
pub data WordList { words: List<WordCount>, longest: Size, selected: Size = 0 }

// Roughly how many templates are compared between two frames, which takes tens of milliseconds.
const work_per_slice = 1_000_000

pub type App {
  pub readonly grouping: Grouping,
  pub readonly line: Size = 0,
  pub readonly phase: Phase = :split,
  // The chosen template, and the chosen word in it. Each is 0 if there's none to choose.
  pub readonly selected: Size = 0,
  pub readonly position: Size = 0,
  // What the last key did, or why it did nothing. After a grouping, it's `Replay.notice`.
  pub notice: Sentence = Sentence(),
  pub dialog: Dialog? = none,
  pub is_running: Bool = false,
  // What the last save wrote.
  pub readonly saved: Text? = none,
  // The rules as of the last save, or from the command line.
  pub readonly recorded_rules: Rules,
  replay: Replay?,
}
  // Whenever there's something to step through or save, it's of the whole log.
  claim @replay is not none or @grouping.is_finished()
  claim @line < @grouping.lines.size
  claim every method { @grouping.lines == old @grouping.lines }
  // The rules change only when the user changes them. Each of these methods says how.
  claim every method except [
    replay_by,
    cancel_replay,
    toggle_protection,
    toggle_chosen_word,
    toggle_chosen_field,
    toggle_fields,
    change_threshold,
  ] { identical(@grouping.rules, old @grouping.rules) }
  // Only stepping moves the user. A change of the rules doesn't, however long its replay takes.
  claim every method except [
    go_to,
    go_to_start,
    go_to_end,
    step,
    step_back,
    next_line,
    previous_line,
    run_step,
    run_back,
    visit,
    next_loss,
    previous_loss,
  ] { @line == old @line and @phase == old @phase }

pub fn App.new(take lines: List<Text>, take rules: Rules) -> App {
  require lines.size > 0
  claim result.grouping.lines == old lines and identical(result.grouping.rules, old rules)

  warning = warn_of_unused_rules(lines, rules)
  var app = App {
    grouping: Grouping.new(lines, rules),
    recorded_rules: rules,
    replay: Replay { anchor: 0, rules_before: rules, warning },
  }

  app.group_a_slice()
  app
}

// A large log is grouped a slice at a time, so that the screen stays alive. Until that's done,
// there's nothing to step through or choose.
pub fn App.is_grouping(self) -> Bool { @replay is not none }

pub fn App.group_a_slice(edit self) {
  claim @replay is none or identical(@replay, old @replay)

  replay = @replay else return
  var work = 0
  while not @grouping.is_finished() {
    if work >= work_per_slice { return }
    line = @grouping.homes.size
    @grouping.group_next_line()
    work += @grouping.same_shape(line).size + @grouping.lines[line].size
  }

  // A position means nothing once the lines are split another way.
  if @grouping.rules.splitting != replay.rules_before.splitting { @position = 0 }
  @select(@grouping.homes[replay.anchor])
  @notice = replay.notice(@grouping.rules)
  @replay = none
}

// A notice lasts until the next key. But a grouping can end under a question, and the key that
// answers it would come before the user had read the notice.
pub fn App.dismiss_notice(edit self) {
  if @dialog is none { @notice = Sentence() }
}

// The current line counts as read once it's placed.
pub fn App.lines_read(self) -> Size {
  if @phase is :place { @line + 1 } else { @line }
}

pub fn App.last_line(self) -> Size { @grouping.lines.size - 1 }

// How many templates the screen lists.
pub fn App.template_count(self) -> Size {
  claim if not @is_grouping() {
    @grouping.templates[..result].sum(template => template.count(@lines_read())) == @lines_read()
  }

  @grouping.template_count(@lines_read())
}

// The template in which the current line is placed.
pub fn App.home(self) -> Size { @grouping.homes[@line] }

pub fn App.chosen_slots(self) -> [Slot] {
  if @template_count() == 0 { [] } else { @grouping.templates[@selected].slots }
}

pub fn App.chosen_slot(self) -> Slot? { @chosen_slots().get(@position) }

// Returns the key in whose value the chosen word is.
pub fn App.chosen_value_key(self) -> Str? {
  if @chosen_slot() is none { return none }
  @grouping.templates[@selected].shape.key_of_value(@position)
}

// Returns the line that made the chosen wildcard as it's shown now, or none if it isn't one yet.
pub fn App.chosen_wildcard_line(self) -> Size? {
  claim if @chosen_slot() is some(chosen) {
    match result {
      some(line) => line < @lines_read() and chosen.is_made_by(line, chosen.form(@lines_read()))
      none => chosen.form(@lines_read()) is :literal
    }
  }

  slot = try @chosen_slot()
  slot.made_at(@lines_read())
}

// Chooses this template, or the newest if it doesn't exist yet.
pub fn App.select(edit self, id: Size) {
  @selected = min(id, max(@template_count() - 1, 0))
  @position = min(@position, max(@chosen_slots().size - 1, 0))
}

pub fn App.select_previous_word(edit self) {
  if @position > 0 { @position -= 1 }
}

pub fn App.select_next_word(edit self) {
  if @position + 1 < @chosen_slots().size { @position += 1 }
}

// Each step chooses the word that matters in it, which also scrolls a long line to that word.
fn App.go_to(edit self, line: Size, phase: Phase) {
  require line <= @last_line()
  claim @line == line and @phase == phase and identical(@grouping, old @grouping)

  (@line, @phase) = (line, phase)
  match phase {
    :split => @select(@selected)
    :score => @select_word_at_risk()
    :place => @select_lost_word()
  }
}

// Chooses the template that scores highest, and a word of it that the current line doesn't share.
fn App.select_word_at_risk(edit self) {
  best = @grouping.candidates(@line).first() else return @select(@selected)
  (id, barred_at) = (best.template, best.bar?.position)
  @select(id)
  words = @grouping.words(@line)
  for position, slot in @grouping.templates[id].slots {
    if slot.form(@line) is :literal and slot.compare(words[position], @line) is :different {
      @position = position
      break
    }
  }

  if barred_at is some(position) { @position = position }
}

fn App.select_lost_word(edit self) {
  @select(@home())
  lost = @chosen_slots().find_where(slot => slot.is_word_lost_at(@line))
  if lost is some(position) { @position = position }
}

pub fn App.step(edit self) {
  match @phase {
    :split => @go_to(@line, :score)
    :score => @go_to(@line, :place)
    :place => if @line < @last_line() { @go_to(@line + 1, :split) }
  }
}

pub fn App.step_back(edit self) {
  match @phase {
    :split => if @line > 0 { @go_to(@line - 1, :place) }
    :score => @go_to(@line, :split)
    :place => @go_to(@line, :score)
  }
}

pub fn App.next_line(edit self) {
  if @lines_read() <= @last_line() { @go_to(@lines_read(), :place) }
}

pub fn App.previous_line(edit self) {
  if @line > 0 { @go_to(@line - 1, :place) } else { @go_to_start() }
}

pub fn App.go_to_start(edit self) { @go_to(0, :split) }

pub fn App.go_to_end(edit self) { @go_to(@last_line(), :place) }

// Takes one step of a run, which pauses by itself at a lost word and at the end of the log.
pub fn App.run_step(edit self) {
  @step()
  if @phase is not :place { return }
  if @line == @last_line() {
    @is_running = false
  } else if @chosen_slots().any(slot => slot.is_word_lost_at(@line)) {
    @is_running = false
    @notice = Sentence("Paused at a lost word. Press p to protect it, or r to run on.")
  }
}

// Runs back to the line that made the chosen word a wildcard.
pub fn App.run_back(edit self) {
  claim @selected == old @selected and @position == old @position
  claim if (old self).chosen_wildcard_line() is some(made_at) {
    @line == made_at and @phase is :place
  }

  line = @chosen_wildcard_line() else {
    @notice = Sentence("Choose a wildcard first, with the arrow keys.")
    return
  }

  @visit(line)
}

// Goes to a line of the chosen template. The same word stays chosen, whatever else that line lost.
pub fn App.visit(edit self, line: Size) {
  require @grouping.homes[line] == @selected

  (@line, @phase) = (line, :place)
}

pub fn App.next_loss(edit self) {
  spec from = (old self).lines_read()
  claim if any line in from..@grouping.homes.size { @grouping.is_loss(line) } {
    @phase is :place
      and @line >= from
      and @grouping.is_loss(@line)
      and every line in from..@line { not @grouping.is_loss(line) }
  } else {
    @line == old @line and @phase == old @phase
  }

  match @grouping.losses().first_where(line => line >= @lines_read()) {
    some(line) => @go_to(line, :place)
    none => @notice = Sentence("No later line turns a word into a wildcard.")
  }
}

pub fn App.previous_loss(edit self) {
  claim if any line in 0..min(old @line, @grouping.homes.size) { @grouping.is_loss(line) } {
    @phase is :place
      and @line < old @line
      and @grouping.is_loss(@line)
      and every line in @line + 1..min(old @line, @grouping.homes.size) {
        not @grouping.is_loss(line)
      }
  } else {
    @line == old @line and @phase == old @phase
  }

  match @grouping.losses().last_where(line => line < @line) {
    some(line) => @go_to(line, :place)
    none => @notice = Sentence("No earlier line turns a word into a wildcard.")
  }
}

// The rules of the last grouping that was finished, or else those from the command line.
pub spec fn App.settled_rules(self) -> Rules {
  if @replay is some(replay) { replay.rules_before } else { @grouping.rules }
}

// Replays the whole log by new rules, and stays at the same step. The choice follows `anchor`, or
// else the chosen template's first line, so that the same key can undo a protection. `news` is
// what to say at the end. A change that's made during a replay has none of its own.
fn App.replay_by(
  edit self,
  take rules: Rules,
  take news: Sentence = Sentence(),
  anchor: Size? = none,
) {
  claim identical(@grouping.rules, old rules)
  claim if @replay is some(replay) { identical(replay.rules_before, (old self).settled_rules()) }

  if @replay is none {
    @replay = Replay {
      anchor: anchor else @grouping.templates[@selected].lines[0],
      rules_before: @grouping.rules,
      cause: :change(news),
    }
  }

  @grouping.restart(rules)
  @group_a_slice()
}

pub fn App.can_cancel_replay(self) -> Bool {
  @replay is some(replay) and replay.rules_before != @grouping.rules
}

pub fn App.cancel_replay(edit self) {
  claim identical(@grouping.rules, (old self).settled_rules())

  edit replay = @replay else return
  replay.cause = :escape
  @replay_by(replay.rules_before)
}

pub fn App.toggle_protection(edit self, kind: Kind, name: Str, anchor: Size? = none) {
  claim match kind {
    :word => @grouping.rules.toggles(name, old @grouping.rules)
    :field => @grouping.rules.toggles_field(name, old @grouping.rules)
  }

  var rules = @grouping.rules
  edit names = match kind {
    :word => rules.protected
    :field => rules.protected_fields
  }

  news = if names.has(name) {
    names.retain(other => other != name)
    Sentence("Replayed without protecting {kind.prefix}").quote(name).add(".")
  } else {
    names.add(name)
    Sentence("Replayed with {kind.prefix}").quote(name).add(" protected.")
  }

  @replay_by(rules, news, anchor)
}

// For a wildcard, that's the word that it replaced. But no one number was lost to a <*> that
// replaced <#>, so there it's the word that made the <*>.
pub fn App.toggle_chosen_word(edit self) {
  spec was = old self
  claim if was.chosen_slot() is some(slot) {
    if slot.has_lost_number(was.lines_read()) and slot.made_at(was.lines_read()) is some(line) {
      @grouping.rules.toggles(
        word_at(was.grouping.lines, was.grouping.rules.splitting, line, was.position),
        was.grouping.rules,
      )
    } else {
      @grouping.rules.toggles(slot.word, was.grouping.rules)
    }
  } else {
    identical(@grouping.rules, was.grouping.rules)
  }

  slot = @chosen_slot() else {
    @notice = Sentence("There's no word to protect here.")
    return
  }

  if slot.has_lost_number(@lines_read()) and @chosen_wildcard_line() is some(line) {
    @toggle_protection(:word, copy @grouping.words(line)[@position], anchor: line)
  } else {
    @toggle_protection(:word, slot.word)
  }
}

// Returns the key that's chosen, or whose value is.
fn App.chosen_field(self) -> Str? {
  if @chosen_slot() is none { return none }
  @grouping.templates[@selected].shape.field(@position)
}

pub fn App.toggle_chosen_field(edit self) {
  claim match (old self).chosen_field() {
    some(key) => @grouping.rules.toggles_field(key, old @grouping.rules)
    none => identical(@grouping.rules, old @grouping.rules)
  }

  key = @chosen_field() else {
    @notice = Sentence(match @grouping.rules.splitting {
      :at_spaces => "There are no fields to protect while they're off. Press f to turn them on."
      :at_signs => "There's no field to protect here. Choose a key, or a word in its value."
    })

    return
  }

  @toggle_protection(:field, copy key)
}

// Turns fields on or off, and keeps every other rule.
pub fn App.toggle_fields(edit self) {
  claim @grouping.rules.splitting != old @grouping.rules.splitting
  claim identical(@grouping.rules, Rules {
    ..old @grouping.rules,
    splitting: @grouping.rules.splitting,
  })

  var rules = @grouping.rules
  news = match rules.splitting {
    :at_spaces => {
      rules.splitting = :at_signs
      Sentence("Replayed with fields.")
    }
    :at_signs => {
      rules.splitting = :at_spaces
      Sentence("Replayed without fields.").then(warn_of_buried_words(@grouping.lines, rules))
    }
  }

  @replay_by(rules, news)
}

pub fn App.list_words(edit self) {
  if @chosen_slot() is none {
    @notice = Sentence("There's no word to look behind here.")
    return
  }

  words = @grouping.words_behind(@selected, @position, @lines_read())
  longest = words.map(entry => entry.word.size).max() else panic("a template has a line")
  @dialog = :words(WordList { words, longest })
}

pub fn App.change_threshold(edit self, change: Int) {
  claim @grouping.rules.threshold == max(0, min(old @grouping.rules.threshold + change, 100))
  claim identical(@grouping.rules, Rules {
    ..old @grouping.rules,
    threshold: @grouping.rules.threshold,
  })

  threshold: Percent = (@grouping.rules.threshold + change).clamp(0, 100)
  if threshold != @grouping.rules.threshold { @replay_by(Rules { ..@grouping.rules, threshold }) }
}

pub fn App.mark_saved(edit self, take contents: Text) {
  (@saved, @recorded_rules) = (contents, @grouping.rules)
}

pub fn App.has_unsaved_rules(self) -> Bool { @grouping.rules != @recorded_rules }
