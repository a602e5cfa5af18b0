Ann Okafor

  x   /| x  /  | x   / |x /  |x    /
Shall I compare thee to a summer's day?
  x   / | x    /  |x  / | x    / |x /
Thou art more lovely and more temperate:
  /     /  | x   / |  x  / |x    /  |x   /
Rough winds do shake the darling buds of May,
x    / |x     /  | x   / | x    /  |x  /
And summer's lease hath all too short a date;
