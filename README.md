# ancestors
Indexes a fixed tree for ancestor and path questions, and extracts the small skeleton that connects any chosen handful of its nodes.
