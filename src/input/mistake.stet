// What's wrong with an input file. There's no line if it's about the whole file.
pub data Mistake { line: Int?, message: Text }
