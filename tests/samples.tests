// The records that several test files use.

pub type Descriptor = Int where 0 <= it <= 1023

pub data Anything {}
pub data One<T> { value: T }

pub data File { fd: Descriptor }
pub data NoFile { fd: Int where it == -1 }
pub data Std { fd: Int where 0 <= it <= 2 }
pub data GetFd { fd: Descriptor, cmd: u64 where it == 1 }
pub data SetFd { fd: Descriptor, cmd: u64 where it == 2, arg: u64 where 0 <= it <= 1 }

pub data Inject { fd: i32, request: u32 where it == 0x5412 }
pub data Many { pid: Int where it <= 0 }

// This one is refused.
pub data Open { path: Str }
