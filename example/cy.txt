  u   '    u   '     u   '    u  '    u     '
Shall I | compare | thee to | a sum | mer's day?
u    '   u    '     u   '    '    '   u  '
And summer's lease hath all too short a date;
