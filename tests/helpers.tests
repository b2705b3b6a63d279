import argrules/machine { Program, Registers }
import argrules/policies { Entry, Policy, Refusal }

// The registers for a call with these arguments, sign-extended, and 0 in the rest.
pub fn registers_for(arguments: [i128]) -> Registers {
  var registers: Registers = [0; 6]
  for at, argument in arguments { registers[at] = u64.wrap(argument) }
  registers
}

// Whether a filter on register 0 accepts both ends, and rejects the values just past them.
pub fn spans(program: Program, low: i128, high: i128) -> Bool {
  program.accepts(registers_for([low]))
    and program.accepts(registers_for([high]))
    and not program.accepts(registers_for([low - 1]))
    and not program.accepts(registers_for([high + 1]))
}

// Returns the explanation, once it has checked that the program agrees with it.
pub fn answer(policy: Policy, call: u32, arguments: [i128]) -> Text {
  registers = registers_for(arguments)
  explanation = "{policy.explain(call, registers)}"
  expect policy.program(call).accepts(registers) == explanation.starts_with("allowed")
  explanation
}

pub fn refusal_of(entries: [Entry]) -> Refusal {
  _ = Policy(entries) catch refusal { return refusal }
  panic("the policy wasn't refused")
}
