// Finds the switches that no longer decide anything, and can be retired.
import json { Json }
import ../board { Board }
import ../names { Name }
import ../segments { Segment }
import ./edits { Edits, are_suggested, edits_for }
import ./eligibility { can_retire, refusal_of }
import ./replacements { Replacement }
import ./survey { Survey }

pub data Suggestion is Json { name: Name, replacement: Replacement, edits: Edits }

pub spec fn Suggestion.is_for(self, board: Board, segments: [Segment]) -> Bool {
  can_retire(@replacement, board, @name, segments)
    and are_suggested(@edits, board, @name, @replacement)
}

// Each suggestion is right, and none is left out.
pub spec fn are_all_suggestions(list: [Suggestion], board: Board, segments: [Segment]) -> Bool {
  every shown in list { shown.is_for(board, segments) } and every name: Name {
    every replacement: Replacement {
      if can_retire(replacement, board, name, segments) {
        any shown in list { shown.name == name }
      }
    }
  }
}

// Returns each switch that can be retired, with the way to retire it.
pub fn suggest(board: Board, segments: [Segment]) -> List<Suggestion> {
  claim are_all_suggestions(result, board, segments)
  claim every shown in result {
    board.switches.has(shown.name) and not board.switches[shown.name].is_kept
  }

  survey = Survey(board, segments)
  var shown = List<Suggestion>()
  for name, _ in board.switches {
    if first_replacement(survey, name) is some(replacement) {
      shown.push(Suggestion { name, replacement, edits: edits_for(board, name, replacement) })
    }
  }

  shown
}

// Returns a replacement that the switch can be retired with, and prefers a constant.
fn first_replacement(survey: Survey, name: Name) -> Replacement? {
  proved require survey.board.switches.has(name)
  claim if result is some(replacement) {
    can_retire(replacement, survey.board, name, survey.segments)
  }

  claim every replacement: Replacement {
    if can_retire(replacement, survey.board, name, survey.segments) { result is not none }
  }

  for replacement in replacements.candidates(survey.board, name) {
    if refusal_of(survey, name, replacement) is none { return replacement }
  }

  none
}
