// The wedding that's open, and its plan.
import ./rules/examples

pub var wedding = examples.example()
pub live plan = @wedding.plan()
