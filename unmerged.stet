// Finds any position, slice or equal division of several sorted lists' combined order, without
// building the merged list.

pub module
