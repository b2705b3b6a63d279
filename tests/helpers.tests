import argrules/machine { Program, Registers }

pub fn alone(value: i128) -> Registers { [u64.wrap(value), 0, 0, 0, 0, 0] }

// Whether a filter on register 0 accepts both ends, and rejects the values just past them.
pub fn spans(program: Program, low: i128, high: i128) -> Bool {
  program.accepts(alone(low))
    and program.accepts(alone(high))
    and not program.accepts(alone(low - 1))
    and not program.accepts(alone(high + 1))
}

pub data One<T> { value: T }
