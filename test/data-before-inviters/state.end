
587325437 13285 31 2 5359
