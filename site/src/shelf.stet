// The unfinished work of each village that has no painting.
