.tape-switch { justify-self: start; font-weight: 700; }
