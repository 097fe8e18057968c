.link { align-self: start; }
textarea { min-height: 10rem; max-height: 40dvh; }
