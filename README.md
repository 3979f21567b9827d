# unmerged
Finds any position, slice or equal division of several sorted lists' combined order by binary
search, without building the merged list.
