// Groups a log's lines into templates, in order. Nothing that's recorded here is ever taken back,
// so one grouping holds every moment of its own history.
part proofs/blame, proofs/fit, proofs/history, proofs/kept_apart

import ./carried { Footprint }
import ./fields
import ./log { has_digit }
import ./protection { Bar, Protection }
import ./shape { Shape, Splitting }
import ./template { Percent, Score, Slot, Template, line_fits, word_at, word_fits, words_of }

pub const default_threshold = 60

pub data Rules {
  threshold: Percent = default_threshold,
  protected: Set<Text> = Set(),
  // The keys whose values must be the same in all of a template's lines.
  protected_fields: Set<Text> = Set(),
  splitting: Splitting = :at_spaces,
}

// These are just the protected fields while fields are off, and the protected words that signs
// would split while they're on.
spec fn Rules.carries(self, protections: [Protection]) -> Bool {
  (every key: Text {
    protections.has(Protection { kind: :field, name: key })
      == (@splitting is :at_spaces and @protected_fields.has(key))
  })
    and every word: Text {
      protections.has(Protection { kind: :word, name: word })
        == (@splitting is :at_signs
          and @protected.has(word)
          and fields.word_list(word) != [word.bytes])
    }
}

// Returns the protections that this splitting can't see. Only f brings that about.
fn Rules.carried_over(self) -> List<Protection> {
  claim @carries(result)

  if @splitting is :at_spaces {
    return @protected_fields.map(key => Protection { kind: :field, name: key })
  }

  var protections = List<Protection>()
  for word in @protected {
    if not fields.is_word_between_signs(word) {
      protections.push(Protection { kind: :word, name: word })
    }
  }

  protections
}

// These rules differ from the earlier ones in whether this word is protected, and in nothing else.
pub spec fn Rules.toggles(self, word: [u8], earlier: Rules) -> Bool {
  identical(self, Rules { ..earlier, protected: @protected })
    and differ_in(@protected, earlier.protected, word)
}

pub spec fn Rules.toggles_field(self, key: [u8], earlier: Rules) -> Bool {
  identical(self, Rules { ..earlier, protected_fields: @protected_fields })
    and differ_in(@protected_fields, earlier.protected_fields, key)
}

spec fn differ_in(words: Set<Text>, others: Set<Text>, word: [u8]) -> Bool {
  every each: Text { (words.has(each) != others.has(each)) == (each == word) }
}

// How a line fared against one template.
pub data Candidate { template: Size, score: Score, bar: Bar? }

pub data WordCount { word: Text, count: Size, first_line: Size }

pub type Grouping {
  pub readonly lines: List<Text>,
  pub readonly rules: Rules,
  pub readonly carried_over: List<Protection>,
  pub readonly templates: List<Template> = [],
  // The template of each line that has been grouped so far.
  pub readonly homes: List<Size> = [],
  // The templates that have each shape.
  by_shape: Map<Shape, List<Size>> = Map(),
}
  // Every line that's been grouped is in its own template, and in no other.
  claim @homes.size <= @lines.size
  claim every line, id in @homes { id < @templates.size and @templates[id].lines.has(line) }
  claim every id, template in @templates {
    every line in template.lines { line < @homes.size and @homes[line] == id }
  }
  claim every template in @templates { template.is_in_order() }
  // The templates are in the order of their first lines.
  claim every later in 0..@templates.size {
    every earlier in 0..later { @templates[earlier].lines[0] < @templates[later].lines[0] }
  }
  // The counts add up to the lines read.
  claim @templates.sum(template => template.lines.size) == @homes.size
  // They did at every earlier moment too.
  claim every lines_read in 0..=@homes.size { total_before(@templates, lines_read) == lines_read }
  claim every template in @templates { template.summarizes(@lines, @rules.splitting) }
  claim every template in @templates {
    template.respects(@rules.protected, @lines, @rules.splitting)
  }
  claim every template in @templates {
    template.respects_fields(@rules.protected_fields, @lines, @rules.splitting)
  }
  // Nor is a protection ignored once f has carried it over.
  claim @rules.carries(@carried_over)
  claim every template in @templates {
    every line in template.lines {
      template.footprints == carried.footprints(@carried_over, @lines[line])
    }
  }
  // The index lists each template once, in order, under its shape.
  claim every id, template in @templates {
    @by_shape.get(template.shape) is some(ids) and ids.has(id)
  }
  claim every shape, ids in @by_shape {
    ids.strictly_sorted((a, b) => a < b)
      and every id in ids { id < @templates.size and @templates[id].shape == shape }
  }
  // Nothing is taken back, unless the rules change.
  claim every method except [restart] { @goes_on_from(old self) }

// The sum of these templates' counts at that moment.
pub spec fn total_before(templates: [Template], lines_read: Int) -> Int {
  templates.sum(template => template.lines_before(lines_read))
}

pub fn Grouping.new(take lines: List<Text>, take rules: Rules) -> Grouping {
  Grouping { lines, carried_over: rules.carried_over(), rules }
}

// Forgets every template, to group the same lines again by other rules.
pub fn Grouping.restart(edit self, take rules: Rules) {
  claim @lines == old @lines and identical(@rules, old rules)

  self = Grouping.new(replace(edit @lines, []), rules)
}

pub fn Grouping.is_finished(self) -> Bool { @homes.size == @lines.size }

pub fn Grouping.words(self, line: Size) -> List<Str> { @rules.splitting.words(@lines[line]) }

pub spec fn Grouping.may_take(
  self,
  id: Size,
  line: Size,
  words: [Str],
  shape: Shape,
  footprints: [Footprint],
) -> Bool {
  id < @templates.size
    and @templates[id].shape == shape
    and @templates[id].footprints == footprints
    and @templates[id].slots.size == words.size
    and @templates[id].score(words, line).percent() >= @rules.threshold
    and @templates[id].conflict(words, @rules.protected, @rules.protected_fields) is none
}

// `home` is the best template that may take the line, or a new one if none may.
pub spec fn Grouping.is_best_home(
  self,
  home: Size,
  line: Size,
  words: [Str],
  shape: Shape,
  footprints: [Footprint],
) -> Bool {
  if home == @templates.size {
    every id in 0..@templates.size { not @may_take(id, line, words, shape, footprints) }
  } else {
    @may_take(home, line, words, shape, footprints) and every id in 0..@templates.size {
      if @may_take(id, line, words, shape, footprints) { @beats(home, id, line, words) }
    }
  }
}

pub spec fn Grouping.beats(self, id: Size, rival: Size, line: Size, words: [Str]) -> Bool {
  require id < @templates.size and @templates[id].slots.size == words.size
  require rival < @templates.size and @templates[rival].slots.size == words.size

  own = @templates[id].score(words, line).percent()
  other = @templates[rival].score(words, line).percent()
  own > other or (own == other and id <= rival)
}

// Returns the template that scores highest among those that may take the line, or the oldest of
// several that tie.
fn Grouping.best_template(
  self,
  line: Size,
  words: [Str],
  shape: Shape,
  footprints: [Footprint],
) -> Size? {
  require words.size == shape.size()
  claim if result is some(id) {
    id < @templates.size
      and @templates[id].shape == shape
      and @templates[id].footprints == footprints
      and @templates[id].slots.size == words.size
      and @templates[id].conflict(words, @rules.protected, @rules.protected_fields) is none
  }

  claim @is_best_home(result else @templates.size, line, words, shape, footprints)

  var best: Size? = none, needed: Int = @rules.threshold
  ids = try @by_shape.get(shape)
  for done, id in ids {
    invariant match best {
      none => needed == @rules.threshold
        and every rival in ids[..done] { not @may_take(rival, line, words, shape, footprints) }
      some(leader) => ids[..done].has(leader)
        and @may_take(leader, line, words, shape, footprints)
        and needed == @templates[leader].score(words, line).percent() + 1
        and every rival in ids[..done] {
          if @may_take(rival, line, words, shape, footprints) { @beats(leader, rival, line, words) }
        }
    }

    percent = @templates[id].score(words, line).percent()
    if percent >= needed
        and @templates[id].footprints == footprints
        and @templates[id].conflict(words, @rules.protected, @rules.protected_fields) is none {
      best = id
      needed = percent + 1
    }
  }

  best
}

pub fn Grouping.group_next_line(edit self) {
  require not @is_finished()
  claim @homes.size == old @homes.size + 1 and (old @homes).is_prefix_of(@homes)
  claim @lines == old @lines and identical(@rules, old @rules)
  spec next = (old @rules).splitting.split((old @lines)[old @homes.size])
  spec next_footprints = carried.footprints(old @carried_over, (old @lines)[old @homes.size])
  claim (old self).is_best_home(
    @homes[old @homes.size],
    old @homes.size,
    next.0,
    next.1,
    next_footprints,
  )

  line = @homes.size
  (words, shape) = @rules.splitting.split(@lines[line])
  footprints = carried.footprints(@carried_over, @lines[line])
  if @best_template(line, words, shape, footprints) is some(id) {
    @templates[id].merge(line, words)
    @homes.push(id)
  } else {
    id = @templates.size
    @templates.push(Template.new(line, words, shape, footprints))
    @by_shape.get_or_insert(shape, []).push(id)
    @homes.push(id)
  }
}

// The templates that have this line's shape, oldest first.
pub fn Grouping.same_shape(self, line: Size) -> [Size] {
  require line < @homes.size

  @by_shape.get(@templates[@homes[line]].shape) else panic("every template is listed")
}

// How many templates there were at that moment.
pub fn Grouping.template_count(self, lines_read: Size) -> Size {
  // It takes in each template that had a line by then, and no other.
  claim result <= @templates.size
  claim every id, template in @templates {
    (id < result) == (template.lines_before(lines_read) > 0)
  }

  claim every line, id in @homes {
    if line < lines_read { id < result }
  }

  // So the counts of just those templates add up.
  claim if lines_read <= @homes.size {
    total_before(@templates[..result], lines_read) == lines_read
  }

  count = @templates.partition_point(template => template.lines[0] < lines_read)
  proof later_templates_add_nothing(@templates, count, lines_read)
  count
}

proof fn later_templates_add_nothing(templates: [Template], count: Size, lines_read: Size) {
  require count <= templates.size
  require every id in count..templates.size { templates[id].lines_before(lines_read) == 0 }
  claim total_before(templates[..count], lines_read) == total_before(templates, lines_read)
}

pub spec fn Grouping.is_loss(self, line: Size) -> Bool {
  any template in @templates {
    any slot in template.slots { slot.is_made_by(line, :any_word) }
  }
}

// Returns the lines that turned a position into <*>, in order.
pub fn Grouping.losses(self) -> List<Size> {
  // No <*> comes about without a stop, and no stop is without one.
  claim every template in @templates {
    every slot in template.slots {
      if slot.form(@homes.size) is :any_word {
        any line in result { slot.is_made_by(line, :any_word) }
      }
    }
  }

  claim every line in 0..@homes.size { result.has(line) == @is_loss(line) }
  claim every line in result { line < @homes.size }
  claim result.strictly_sorted((a, b) => a < b)

  var lines = List<Size>()
  for template in @templates {
    for slot in template.slots {
      if slot.made_at(@homes.size) is some(line) and slot.is_word_lost_at(line) { lines.push(line) }
    }
  }

  prove every line in lines { line < @homes.size and @is_loss(line) }
  lines.sort()
  lines.dedup()
  lines
}

// Returns the templates that this line was scored against, with the highest score first.
pub fn Grouping.candidates(self, line: Size) -> List<Candidate> {
  require line < @homes.size

  // They're just those of its shape that there were then, each scored as it was then.
  claim every candidate in result {
    candidate.template < @template_count(line)
      and @templates[candidate.template].shape == @templates[@homes[line]].shape
      and candidate.score == @templates[candidate.template].score(@words(line), line)
  }

  claim every id in 0..@template_count(line) {
    if @templates[id].shape == @templates[@homes[line]].shape {
      any candidate in result { candidate.template == id }
    }
  }

  words = @words(line)
  existing = @template_count(line)
  var candidates = List<Candidate>()
  ids = @same_shape(line)
  for done, id in ids {
    invariant candidates.size == done
      and every at, candidate in candidates { candidate.template == ids[at] }

    if id >= existing { break }
    candidates.push(Candidate {
      template: id,
      score: @templates[id].score(words, line),
      bar: @bar(id, line, words),
    })
  }

  candidates.sort_by_int(candidate => -candidate.score.percent())
  candidates
}

// A protection that f has carried over is the reason before any other.
fn Grouping.bar(self, id: Size, line: Size, words: [Str]) -> Bar? {
  require id < @templates.size and line < @homes.size

  conflict = @templates[id].conflict(words, @rules.protected, @rules.protected_fields)
  index = carried.first_unshared(@templates[id].footprints, @templates[@homes[line]].footprints)
    else return conflict
  Bar {
    kind: @carried_over[index].kind,
    name: @carried_over[index].name,
    position: conflict?.position,
  }
}

// Returns the words that a template's lines had in one position, with the commonest first.
pub fn Grouping.words_behind(self, id: Size, position: Size, lines_read: Size) -> List<WordCount> {
  template = @templates[id]
  var seen = Map<Str, (Size, Size)>()
  for line in template.lines[..template.count(lines_read)] {
    word =
      @rules.splitting.word(@lines[line], position) else panic("a line is as long as its template")
    seen.get_or_insert(word, (0, line)).0 += 1
  }

  var counts = seen.map((word, tally) => WordCount { word, count: tally.0, first_line: tally.1 })
  counts.sort_by_int(entry => -entry.count)
  counts
}
