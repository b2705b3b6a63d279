// Joins the shapes of many system calls into a policy, which has one program for each call.

pub module

must be proved

import ./argrules
import ./fields { Argument, Declaration, Unclaimed }
import ./machine { Program }
import ./shapes { Shape }

// One shape of one call. A record's refusal is kept here, so that the policy can report them all.
pub type Entry { call: u32, outcome: Outcome }

type Outcome = shape(Shape) | refused(argrules.Refusal)

// Allows the call when its arguments pass R's filter.
pub fn allow<R: Unclaimed + record of Argument>(call: u32) -> Entry {
  Entry { call, outcome: outcome_of(fields.walk<R>()) }
}

fn outcome_of(declared: Declaration) -> Outcome {
  :shape(argrules.shape_of(declared.apply_rules()) catch refusal { return :refused(refusal) })
}

pub type Problem = refused_shape(call: u32, refusal: argrules.Refusal)

// Says why there's no policy.
pub data Refusal { problems: List<Problem> }

Refusal is Shown {
  fn text(self) -> Text { @problems.map(describe).join("\n") }
}

fn describe(problem: Problem) -> Text {
  match problem {
    :refused_shape(call, refusal) => "call {call}: {refusal}"
  }
}

pub type Policy { calls: Map<u32, Call> }

// A listed call's shapes, in the order given, and the program that they make.
type Call { allowed: List<Shape>, program: Program }

// If it's called in a constant, a refusal stops the build.
pub fn Policy.new(entries: [Entry]) -> Policy fails Refusal {
  problems = entries.filter_map(shape_problem)
  if not problems.is_empty() { fail Refusal { problems } }

  var calls = Map<u32, Call>()
  for number, group in entries.group_by(entry => entry.call) { calls[number] = Call(group) }
  Policy { calls }
}

fn shape_problem(entry: Entry) -> Problem? {
  if entry.outcome is :refused(refusal) { :refused_shape(entry.call, refusal) } else { none }
}

fn Call.new(entries: [Entry]) -> Call {
  allowed = entries.filter_map(entry => if entry.outcome is :shape(shape) { shape } else { none })
  Call { program: shapes.program_for(allowed), allowed }
}

const unlisted = Program.reject_all()

// Returns the program for a call. If the call isn't listed, it rejects everything.
pub fn Policy.program(self, call: u32) -> read Program {
  listed = @calls.get(call) else return unlisted
  listed.program
}

// Each listed call and its program's listing, lowest first.
Policy is Shown {
  fn text(self) -> Text {
    @calls.keys().sorted().map(call => "call {call}:\n{@program(call)}").join("\n")
  }
}
