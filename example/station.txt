# Studio A. Both players also feed the presenter's headphones.
player cd          -> cd-fader, headphones
player deck        -> deck-fader, headphones
mic    host        -> host-fader
fader  cd-fader    -> studio-a
fader  deck-fader  -> studio-a
fader  host-fader  -> studio-a
mixer  headphones
mixer  studio-a    -> on-air

# Studio B has one laptop.
player laptop       -> laptop-fader
fader  laptop-fader -> studio-b
mixer  studio-b     -> on-air

switch on-air -> stream
