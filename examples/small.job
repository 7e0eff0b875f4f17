film intro
  shots 10ms 40
film harbor
  shots 10ms 20 20
slow 2 by 10 at 0s
