meter iambic pentameter: x/ | x/ | x/ | x/ | x/
  allow reversed first foot: /x at first
  allow spondee: // at any
  allow feminine ending: x/x at last

meter trochaic pentameter: /x | /x | /x | /x | /x
  allow dropped last beat: / at last

meter anapestic tetrameter: xx/ | xx/ | xx/ | xx/
  allow iambic opening: x/ at first

meter ballad meter: x/ | x/ | x/ | x/ ; x/ | x/ | x/
