# Three made-up films. Each shots line has the cost of a frame, and then each shot's frames.

film harbor
  shots 2ms 36 48 96 12 72 24 12 24 18 48 72 24 48 96 18 24 12 24 48 36 24 48 24 18 24 72 24 24 12 12
  shots 5ms 24 24 24 24 36 48 24 96 24 24 24 48 36 12 48 48
  shots 1ms 24 24 36 18 48 36 12 48 18 36 48 36 72 48 24 72 72 24 12 36

film night-train
  shots 3ms 12 48 48 12 96 48 48 48 12 72 12 24 24 18 24 72 48 96 48 96 36 72 18 48 36 12 48 18
  shots 8ms 24 48 96 48 24 48 36 96 18 36

film dunes
  shots 1ms 48 36 24 18 24 36 72 24 12 18 96 48 12 24 48 36 72 48 24 12 12 72 48 24
  shots 4ms 24 24 48 18 24 48 48 24 12 48 36 24 72 24
