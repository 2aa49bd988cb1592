# A harbor on a dark shirt.
ink white opaque
ink blue translucent onto-wet translucent
ink red translucent onto-wet translucent

region underbase white
region sea blue
region sun red
region boat red splittable

overlap sea over underbase
overlap sun over underbase
overlap boat over underbase
overlap sea over sun   # Blue over red here,
overlap boat over sea  # and red over blue there.
