// The files that tests of the command share.

pub const sonnet = "# Sonnet 18\nShall I com-pare"
pub const iambic = "meter iambic: x/ | x/\n  allow reversed first foot: /x at first"
pub const ann = "  x   /| x  /\nShall I compare"
pub const ben = "  /    x x  /\nShall I compare"

pub const dusk = "The sun has set\nThe birds are still\n"
pub const dimeter = "meter iambic dimeter: x/ | x/\n"

pub const tyger = """
  Ty-ger, Ty-ger, burn-ing bright,
  In the for-ests of the night;
  What im-mor-tal hand or eye
  Could frame thy fear-ful sym-me-try?

  """

pub const tetrameters = """
  meter trochaic tetrameter: /x | /x | /x | /x
    allow dropped last beat: / at last
  meter iambic tetrameter: x/ | x/ | x/ | x/

  """

// Ann marks the whole poem, and Ben just its last two lines.
pub const tyger_ann = """
  / x   |/ x   |/   x  |/
  Tyger, Tyger, burning bright,
  /  x  |/  x   |/  x  |/
  In the forests of the night;
  /    x|/  x  |/    x |/
  What immortal hand or eye
  x     /    |x   /  |x   / |x /
  Could frame thy fearful symmetry?

  """

pub const tyger_ben = """
  x    x /  x   /    x  /
  What immortal hand or eye
  x     /     x   /   x   /  x x
  Could frame thy fearful symmetry?

  """

// Cy has a stray mark in line 1 and a remark in line 2, and Di misspells line 1.
pub const tyger_cy = """
  / /    / x    /   x   /            x
  Tyger, Tyger, burning bright,
  x  x   /  x    x  x   /     unsure
  In the forests of the night;
  /    x /  x   /    x  /
  What immortal hand or eye

  """

pub const tyger_di = """
  / x    / x    /   x   /
  Tiger, Tiger, burning bright,
  x  x   /  x    x  x   /
  In the forests of the night;

  """

pub const tyger_key = """
  / x   |/ x   |/   x  |/
  Tyger, Tyger, burning bright,
  x  x  |/  x   |?  x  |/
  In the forests of the night;
  ?    x|/  x  |/    x |/
  What immortal hand or eye
  x     /    |x   /  |x   / |x x
  Could frame thy fearful symmetry?

  """

pub const three_meters = """
  meter iambic tetrameter: x/ | x/ | x/ | x/
  meter trochaic trimeter: /x | /x | /x
    allow dropped last beat: / at last
  meter iambic pentameter: x/ | x/ | x/ | x/ | x/

  """

pub const poison_tree = """
  I was an-gry with my friend;
  I told my wrath, my wrath did end.
  I was an-gry with my foe:
  I told it not, my wrath did grow.

  """

// Only line 2 is marked.
pub const poison_key = """
  I was angry with my friend;
  x  /   x   /     x   /    x   /
  I told my wrath, my wrath did end.
  I was angry with my foe:
  I told it not, my wrath did grow.

  """
