// Decides what part each of a visit's searches played. Only a `failed` one counts against the
// manual.
import ./half_typed
import ./keystrokes
import ./phrases { Phrase }
import ./searches { Search }
import ./typos

pub type Role =
  | answered
  | half_typed  // It had no answer, either.
  | unknown     // An event was lost after it, or after the same phrase elsewhere in the visit.
  | repeated    // The same phrase was answered elsewhere in the visit.
  | misspelled
  | failed

// `aim` is the phrase that the reader was heading for. That's the search's own, unless it's
// half-typed or misspelled, and none if they never got there. `draft` is the aim before any small
// slip in it was fixed, which is what the keys led to: "ket rotation" on the way to "key rotation".
pub type Step {
  pub readonly search: Search,
  pub readonly role: Role,
  pub readonly aim: Phrase?,
  pub readonly draft: Phrase? = none,
  // No half-typed search is, even if its role is `answered`.
  pub readonly is_quotable: Bool = true,
}
  claim if @role is :failed | :misspelled { @is_quotable }
  claim if @role is :half_typed { not @is_quotable }

// `fragments` has the phrases that other visits show to be half-typed.
pub fn assign(visit: [Search], fragments: Set<Text>) -> List<Step> {
  claim result.map(step => step.search) == visit
  claim every step in result {
    (step.role is :answered) == (step.search.answer() is not none)
  }

  // No unfinished search is quotable, so it never counts as failed or misspelled.
  claim every at, step in result {
    step.is_quotable
      == (not half_typed.is_unfinished(visit, at, fragments) and step.role is not :half_typed)
  }

  // A search fails just when it's finished, is known to have had no answer in its visit, and isn't
  // a typo or a mistyped start of what came next.
  claim every at, step in result {
    (step.role is :failed)
      == (not half_typed.is_unfinished(visit, at, fragments)
        and has_no_answer(visit, at)
        and not is_slip(result, at))
  }

  // A finished search is its own aim. Any other has the next one's, unless a gap or a silence comes
  // between.
  claim every at, step in result {
    if step.role is :half_typed | :misspelled {
      step.aim == step_after(result, at)?.aim
    } else {
      step.aim == step.search.phrase
    }
  }

  // So with the draft, except that a search with a small slip is its own.
  claim every at, step in result {
    later = step_after(result, at)?.draft
    if step.role is :half_typed
        or (step.role is :misspelled and is_plain_typo_of(step.search.phrase, later)) {
      step.draft == later
    } else {
      step.draft == step.search.phrase
    }
  }

  // A role depends on what came next, so this works from the end.
  var steps = visit.map(search => Step { search, role: :unknown, aim: none })
  for at, search in reverse visit {
    phrase = search.phrase
    next = next_step(steps, at)
    is_unfinished = half_typed.is_evident(visit, at, fragments)
    role = role_of(search, visit, is_unfinished, next)
    aim = if role is :half_typed | :misspelled { next?.aim } else { phrase }
    is_passing =
      role is :half_typed or (role is :misspelled and is_plain_typo_of(phrase, next?.draft))
    draft = if is_passing { next?.draft } else { phrase }
    steps[at].role = role
    steps[at].aim = aim
    steps[at].draft = draft
    steps[at].is_quotable = not is_unfinished and role is not :half_typed
  }

  steps
}

fn next_step(steps: [Step], at: Size) -> read Step? {
  if steps[at].search.is_interrupted() { none } else { steps.get(at + 1) }
}

fn role_of(search: Search, visit: [Search], is_unfinished: Bool, next: read Step?) -> Role {
  phrase = search.phrase
  if search.answer() is not none { return :answered }
  if is_unfinished { return :half_typed }
  if search.is_cut_off { return :unknown }
  if visit.any(other => other.phrase == phrase and other.answer() is not none) { return :repeated }
  if visit.any(other => other.phrase == phrase and other.is_cut_off) { return :unknown }
  role_before(phrase, next else return :failed)
}

// The role of a phrase that fails unless the next step shows it to be a slip.
fn role_before(phrase: Phrase, next: Step) -> Role {
  claim if is_slip_before(phrase, next) {
    result is :half_typed | :misspelled
  } else {
    result is :failed
  }

  if next.draft != phrase and is_plain_typo_of(phrase, next.draft) { return :misspelled }
  if half_typed.is_mistyped_start(phrase, next.search.phrase, next.draft, next.aim) {
    return :half_typed
  }

  // A search that may be half-typed is never taken for a small slip, so this comes last.
  is_fixed = next.aim is some(aim) and aim != phrase and typos.is_any_typo(phrase, aim)
  if is_fixed { :misspelled } else { :failed }
}

fn is_plain_typo_of(phrase: Phrase, draft: Phrase?) -> Bool {
  draft is some(meant) and typos.is_plain_typo(phrase.text, meant.text)
}

// ## The terms of the claims

spec fn has_no_answer(visit: [Search], at: Size) -> Bool {
  require at < visit.size

  every other in visit {
    if other.phrase == visit[at].phrase { not other.is_cut_off and other.answer() is none }
  }
}

spec fn step_after(steps: [Step], at: Size) -> Step? {
  require at < steps.size

  if steps[at].search.is_cut_off or steps[at].search.has_pause { none } else { steps.get(at + 1) }
}

spec fn is_slip(steps: [Step], at: Size) -> Bool {
  require at < steps.size

  step_after(steps, at) is some(next) and is_slip_before(steps[at].search.phrase, next)
}

spec fn is_slip_before(phrase: Phrase, next: Step) -> Bool {
  opaque

  if next.aim is some(aim) and aim != phrase {
    if typos.is_spelling_fix(phrase, aim) or keystrokes.resembles_start(phrase, aim) { return true }
  }

  if next.draft is some(draft) and draft != phrase {
    if typos.is_plain_typo(phrase.text, draft.text) or keystrokes.resembles_start(phrase, draft) {
      return true
    }
  }

  keystrokes.resembles_start(phrase, next.search.phrase)
    and not typos.is_plain_typo(phrase.text, next.search.phrase.text)
}
