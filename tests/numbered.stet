// The one helper that test/'s scripts need too. They can't import it from a .tests file.

// Returns a field in which each participant is its own position.
pub fn numbered(size: Size) -> List<Int> { List.filled_by(size, position => position) }
