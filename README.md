# Stacking the Radio Sky

An HTTP service that folds months of radio telescope readings by star time and by clock time, to
separate the sky from local interference.
