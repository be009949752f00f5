// Where the operator is in the file. This module knows nothing about the screen.

pub data App { record: Size = 0 }
