// Where the user is in the snapshot. This module knows nothing about the screen.

pub data App { selected: Size = 0 }
