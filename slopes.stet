// Symbolic partial derivatives of piecewise formulas, with the conditions under which they hold.

pub module
