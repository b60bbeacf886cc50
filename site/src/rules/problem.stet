// Why something that was typed can't be taken, in words for the clerk.

pub data Problem { message: Text }
