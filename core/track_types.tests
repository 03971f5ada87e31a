// Builds a demand briefly, for the tests of the modules that take them.
pub fn over(start: Size, end: Size, length: Length) -> Demand { Demand { start, end, length } }
