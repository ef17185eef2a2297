// A survey works out a board's answers and links once, so that many replacements can be tried.
import ../audience { Answers, are_answers, covers }
import ../board { Board }
import ../names { Name }
import ../segments { Segment }
import ../switch { State }
import ./links { are_links, preserves_links }
import ./replacements { Replacement, replaces }

pub type Survey {
  pub readonly board: read Board,
  pub readonly segments: [Segment],
  answers: Answers,
  links: Set<Name>,
}
  claim are_answers(@answers, @board, @segments) and are_links(@links, @board)

pub fn Survey.new(board: Board, segments: [Segment]) -> Survey {
  claim identical(result.board, board) and identical(result.segments, segments)

  Survey {
    board,
    segments,
    answers: audience.answers(board, segments),
    links: links.find_all(board),
  }
}

pub fn Survey.gives_same_answers(self, replacement: Replacement, name: Name) -> Bool {
  proved require @board.switches.has(name)
  claim result == replaces(replacement, @board, name, @segments)

  if @segments.is_empty() { return false }
  (told, requires) = (@answers[name], @board.switches[name].requires)
  match replacement {
    :always_on => not told.has(false)
    :always_off => not told.has(true)
    :same_as(other) => requires.has(other.switch) and told == @answers[other.switch]
    :opposite_of(other) => requires.has(other.switch) and are_opposite(told, @answers[other.switch])
  }
}

fn are_opposite(first: [Bool], second: [Bool]) -> Bool {
  require first.size == second.size
  claim result == every at in 0..first.size { first[at] != second[at] }

  for at, is_told in first {
    if is_told == second[at] { return false }
  }

  true
}

pub fn Survey.preserves_links(self, replacement: Replacement, name: Name) -> Bool {
  proved require @board.switches.has(name)
  claim result == preserves_links(replacement, @board.switches[name], @board, @segments)

  switch = @board.switches[name]
  if not switch.requires.any((required, _) => @links.has(required)) { return true }

  (link, state) = match replacement {
    :always_on => return false
    :always_off => {
      return switch.include.is_empty() and (switch.plans.is_empty() or switch.groups.is_empty())
    }
    :same_as(other) => (other.switch, State.on)
    :opposite_of(other) => (other.switch, State.off)
  }

  if switch.requires.get(link) != some(state) { return false }
  for other, wanted in switch.requires {
    if other != link and (@links.has(other) or @answers[other].has(not wanted.is_on)) {
      return false
    }
  }

  @covers_everyone(name)
}

// Whoever gets the feature is covered, so this only has to look up the others.
fn Survey.covers_everyone(self, name: Name) -> Bool {
  proved require @board.switches.has(name)
  claim result == every segment in @segments { covers(@board.switches[name], segment) }

  switch = @board.switches[name]
  for at, is_told in @answers[name] {
    if is_told { continue }

    segment = @segments[at]
    if segment.user is some(id) and switch.exclude.has(id) { return false }
    if switch.plans.has(segment.plan) and switch.groups.has(segment.group) { continue }
    if not (segment.user is some(id) and switch.include.has(id)) { return false }
  }

  true
}
