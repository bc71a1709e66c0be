// Finds the area under a function, to a tolerance and within a budget of calls.

pub module
