// Compares refusals with the list in README.md, on recordings that are damaged at random.

import timeline { Link, Problem, Recording, Span }
import ../src/samples { link, named, span }
import ./support/checks { draw_and_check }
import ./support/generators { damaged_recording }
import ./support/meaning { drawn_end }

// Every reason that there is to refuse a recording.
fn problems_of(recording: Recording) -> List<Problem> {
  spans = recording.spans
  ids = spans.map(given => given.id)
  var problems = List<Problem>()
  for given in spans {
    if ids.count(id => id == given.id) > 1 { problems.push(:repeated_id(given.id)) }
    if given.end is some(end) and end < given.start { problems.push(:ends_before_start(given.id)) }
    if given.end is none and recording.stopped_at is some(stop) and stop < given.start {
      problems.push(:opens_after_stop(given.id))
    }

    if given.parent is some(parent) and not ids.has(parent) {
      problems.push(:unknown_parent(given.id, parent))
    }

    if given.process == "" or given.lane == "" { problems.push(:empty_name(given.id)) }

    var ancestor = given.parent
    for _ in spans {
      if ancestor == given.id { problems.push(:own_ancestor(given.id)) }
      ancestor = spans.first_where(other => other.id == ancestor)?.parent
    }
  }

  for given in recording.links {
    for id in [given.cause, given.effect] {
      if not ids.has(id) { problems.push(:unknown_linked_span(id)) }
    }

    cause = spans.first_where(other => other.id == given.cause) else continue
    effect = spans.first_where(other => other.id == given.effect) else continue
    if drawn_end(effect, recording) < cause.start { problems.push(:effect_before_cause(given)) }
  }

  problems
}

// Returns the refusal, if there was one.
fn check_outcome(recording: Recording) -> Problem? {
  problems = problems_of(recording)
  var chunks = 0
  timeline.write(recording, _ => chunks += 1) catch problem {
    expect problems.has(problem) and chunks == 0
    return problem
  }

  expect problems.is_empty()
  _ = draw_and_check(recording)
  none
}

test "a recording is refused only for a problem that it has, and is otherwise drawn" (seed: u32) {
  _ = check_outcome(damaged_recording(seed))
}

test "the damage reaches every kind of refusal" {
  var seen = [false; 8]
  for seed in 0..300 {
    problem = check_outcome(damaged_recording(u32(seed))) else continue
    seen[
      match problem {
        :repeated_id(_) => 0
        :ends_before_start(_) => 1
        :opens_after_stop(_) => 2
        :unknown_parent(_, _) => 3
        :own_ancestor(_) => 4
        :unknown_linked_span(_) => 5
        :effect_before_cause(_) => 6
        :empty_name(_) => 7
      }
    ] = true
  }

  expect seen == [true; 8]
}

fn refusal_text(spans: [Span], links: [Link] = [], stopped_at: Duration? = none) -> Text? {
  check_outcome(Recording { spans, links, stopped_at }).map(problem => "{problem}")
}

test "each refusal says what's wrong, and with which span" {
  expect refusal_text([span(1, 0, 1), span(1, 2, 3)]) == "more than one span has the id 1"
  expect refusal_text([span(1, 5, 4)]) == "span 1 ends before it starts"
  expect refusal_text([span(1, 5, none)], stopped_at: 4us)
    == "span 1 is open, but starts after the recording stopped"
  expect refusal_text([span(1, 0, 1, 7)]) == "span 1's parent, 7, isn't in the recording"
  expect refusal_text([span(1, 0, 1, 1)]) == "span 1 is its own ancestor"
  expect refusal_text([span(1, 0, 1)], [link(1, 7)])
    == "a link names span 7, which isn't in the recording"
  expect refusal_text([span(1, 5, 9), span(2, 0, 4)], [link(1, 2)])
    == "span 2 ends before its cause, 1, starts"
}

test "an empty name for a lane or a process is refused, with its span's id" {
  child = each(named(span(2, 2, 4, 1), lane: ""), named(span(2, 2, 4, 1), process: ""))
  spans = [named(span(1, 0, 10), lane: "a"), child]
  expect check_outcome(Recording { spans }) == :empty_name(2)
  expect "{Problem.empty_name(2)}" == "span 2 gives its process or its lane an empty name"
}

test "an empty recording can't have a link" {
  expect check_outcome(Recording { spans: [], links: [link(1, 1)] }) == :unknown_linked_span(1)
}

test "a span that ends after the stop isn't unfinished, but an open effect ends at the stop" {
  spans = [span(1, 0, 9), span(2, 7, 8), span(3, 0, none)]
  bars = draw_and_check(Recording { spans, stopped_at: 5us }).bars.values()
  expect bars.filter(bar => bar.args.unfinished).map(bar => bar.args.id) == [3]

  late = link(2, 3)
  expect check_outcome(Recording { spans, links: [late], stopped_at: 5us })
    == :effect_before_cause(late)
}
