# pinfit

Fits a board's peripherals onto an invented chip's shared pins. SPEC.md says what it has to do.
