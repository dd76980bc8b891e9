// Compact maps of where the references lie in an object.

pub module
