# handshake
A display output driver for lecture halls. It reads a projector's abilities, trains a long cable's signal, and falls back to the best picture that the link can carry.
