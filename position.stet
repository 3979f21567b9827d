// Where an item is.

// The item `lists[list][index]`.
pub data Position { list: Size, index: Size }
