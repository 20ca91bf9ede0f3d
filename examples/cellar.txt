49 events in frames 0-240, with 7 moving objects and 2 fixed.

Jitter:
  barrel stayed awake  6 wakes in 2 chains  frames 60-180

Flickering contacts:
  floor and barrel  13 changes  frames 0-240  still going

Contacts that outlived their objects:
  shelf and jar  began in frame 0  shelf removed in frame 200  never ended

Other wakes:
  cart was pushed    2 wakes in 1 chain  frame 100
  shelf was removed  1 wake in 1 chain   frame 200

Chains of waking:
  frame 60: barrel stayed awake
    frame 60, group 1: barrel woke crate1
    frame 60, group 1: crate1 woke crate2
    frame 61, group 1: crate2 woke crate3
  frame 100: cart was pushed
    frame 100, group 5: cart woke
    frame 112, group 5: cart woke keg
  frame 180: barrel stayed awake
    frame 180, group 1: barrel woke crate1
    frame 180, group 1: crate1 woke crate2
    frame 181, group 1: crate2 woke crate3
  frame 200: shelf was removed
    frame 200, group 7: shelf woke jar
