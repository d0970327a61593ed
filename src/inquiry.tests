// Its questions were asked in a larger pool, so just its searches are short of room.
pub fn with_max_nodes(inquiry: Inquiry, max_nodes: MaxNodes) -> Inquiry {
  Inquiry { ..inquiry, max_nodes }
}
