// What's wrong with a table or a shelf list, either of which is refused whole.

pub data Mistake { line: Int, message: Text }
pub data BadFile { mistakes: List<Mistake> }
