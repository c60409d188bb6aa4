// Fits regular rows of identical units inside an irregular outline with obstacles.

pub module
