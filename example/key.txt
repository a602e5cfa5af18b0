  ?   ?| x  /  | x   x |x /  |x    /
Shall I compare thee to a summer's day?
  ?   ? | x    /  |x  x | x    / |x ?
Thou art more lovely and more temperate:
