"""The walks and links that the scripts share, named as in site/src/samples.tests."""

# Walks in the Porch, in the plan's centimeters. They're 13.51, 13.52 and 18.92 m long.
KNOWN_WAY = [(541, 384), (794, 260), (1334, 614)]
NEAR_WAY = [(541, 384), (794, 260), (1400, 660)]
LONG_WAY = [(760, 520), (760, 220), (760, 620), (1400, 620)]

# The Baptistery's known walk, of 16.43 m.
BAPTISTERY_WAY = [(570, 863), (906, 939), (1017, 132)]

# These hold the near way, the long way and the Apse's known walk of 20.65 m.
PORCH_LINK = "?hall=1&walk=0-541-384-794-260-1400-660"
LONG_LINK = "?hall=1&walk=0-760-520-760-220-760-620-1400-620"
APSE_LINK = "?hall=4&walk=1-114-272-354-917-563-876-1064-690-1437-619"
