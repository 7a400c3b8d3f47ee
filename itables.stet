// Constant-time interface tests for a language runtime.

pub module
