# Shakespeare, Sonnet 18
Shall I com-pare thee to a sum-mer's day?
Thou art more love-ly and more tem-per-ate:
Rough winds do shake the dar-ling buds of May,
And sum-mer's lease hath all too short a date;
