// A two-player sparring machine.

pub module
