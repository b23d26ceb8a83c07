# Rounds Within Rounds

A workout outline with nested repeats, ladders and left-right pairs that unrolls into an exact sequence and shortens itself to fit a session.
